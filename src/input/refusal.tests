import ../helpers { parse_rows }
import ./log_file { parse }

fn explanation_for(text: Str) -> Text {
  _ = parse(text) catch refusal { return refusal.explanation() }
  "accepted"
}

test "a malformed log is refused" {
  expect parse("") fails :no_column(:time)
  expect parse("time (min),bt,event") fails :no_column(:time)
  expect parse("time,bt") fails :no_column(:event)
  expect parse("time,bt,temp,event") fails :repeated_column(:temperature)
  expect parse_rows("0,90,5,charge") fails :extra_cells(2)
  expect parse_rows("soon,90") fails :bad_time(2, "soon")
  expect parse_rows("0,hot") fails :bad_temperature(2, "hot")
  expect parse_rows("0,\"90") fails :not_csv(_)
  expect parse_rows("0,90,charge\n5,95,fc\n4,94") fails :time_goes_back(4)
}

test "a refusal says what's wrong, and where" {
  (rows, words) = each(
    ("0,90", "neither charge nor first crack is marked"),
    ("0,90,fc", "charge isn't marked"),
    ("0,90,charge", "first crack isn't marked"),
    ("0,90,fc\n1,91,charge", "first crack has to come after charge"),
    ("0,90,charge\n1,91,drop\n2,92,fc", "drop is marked before first crack"),
    ("0,90,charge\n1,91,charge", "line 3: charge is already marked at another time"),
    ("0,90,charge\n5,95,fc\n4,94", "line 4: the time is earlier"),
    ("soon,90", "line 2: 'soon' isn't a time"),
    ("0,hot", "line 2: 'hot' isn't a temperature"),
    ("0,90,5,charge", "line 2 has more cells than the header"),
  )
  expect explanation_for("time,bt,event\n{rows}").starts_with(words)
}

test "a refusal names the column that's missing or repeated" {
  expect explanation_for("time,event").starts_with("its first row names no temperature column")
  expect explanation_for("time,bt,event,events") == "it has more than one event column"
}
