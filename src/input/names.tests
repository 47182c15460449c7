import ../helpers { parse_rows }
import ./log_file { parse }

test "first crack has several usual names" {
  name = each("First Crack", "first-crack start", "1st crack", "FC", "FCs", "FC start")
  expect parse_rows("0,90,charge\n5,95,{name}").events.first_crack == 5000
}

test "dry end has several usual names" {
  name = each("dry end", "Dry_End", "DRYe", "Yellow!")
  expect parse_rows("0,90,charge\n2,92,yellowing\n3,93,{name}\n5,95,fc").events.dry_end == 3000
}

test "each column has several usual names" {
  header = each(
    "Time (sec),Temp (°F),Events",
    "Time (seconds),Bean Temperature,event",
    "Time (mm:ss),Bean temp (C),event",
    "Seconds,temperature_f,event",
  )
  expect parse("{header}\n0,90,charge\n5,95,fc") == parse_rows("0,90,charge\n5,95,fc")
}

test "a column for the change in temperature isn't the temperature" {
  delta = each("ΔBT", "Δ BT", "∆BT")
  expect parse("time,BT,{delta},event\n0,90,12,charge\n5,95,12,fc")
    == parse_rows("0,90,charge\n5,95,fc")
  expect parse("time,{delta},event\n0,12,charge\n5,12,fc") fails :no_column(:temperature)
}

test "the end of first crack isn't first crack, in any language" {
  expect parse_rows("0,90,charge\n5,95,FC结束") fails :no_event(:first_crack)
}

// The ordinal sign is left out, since it's often typed for a degree sign.
test "a name with one more letter or digit, of any script, is another name" (code: u16) {
  extra = Char.of(code) else return
  if extra == 'º' or not (unicode.is_letter(extra) or unicode.is_digit(extra)) { return }

  name = "{extra}"
  expect parse("time,bt,event,{name}{each("time", "bt", "event")}\n0,90,charge\n5,95,fc")
    == parse_rows("0,90,charge\n5,95,fc")
  expect parse_rows("0,90,charge\n5,95,{name}fc") fails :no_event(:first_crack)
  expect parse_rows("0,90,charge\n1,,{name}\n5,95,fc").bare_labels == [1000]
}

test "spaces, punctuation and degree signs of any script leave a name as it is" {
  heading = each("BT (ºC)", "BT ˚F", "BT（℃）", "bean\u{a0}temp", "«BT»")
  expect parse("time,{heading},event\n0,90,“charge”\n5,95,first–crack ✓")
    == parse_rows("0,90,charge\n5,95,fc")
}
