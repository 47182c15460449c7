import ../helpers { parse_rows }

test "a drop ends the roast" {
  expect parse_rows("0,90,charge\n5,95,fc\n7,97,drop\n9,40").events.end == 7000
}

test "the last row isn't a drop unless it's marked" {
  expect parse_rows("0,90,charge\n5,95,fc\n7,97,drop").events.has_drop
  expect not parse_rows("0,90,charge\n5,95,fc\n7,97").events.has_drop
}

test "dry end is the earliest mark that's strictly between charge and first crack" {
  ignored = "0,90,charge\n5,95,fc\n-1,,yellow\n0,,yellow\n5,,yellow\n6,,yellow"
  expect parse_rows(ignored).events.dry_end is none
  expect parse_rows("{ignored}\n4,,dry end\n0.001,,DRYe\n2,,yellow").events.dry_end == 1
}

test "a dry-end mark changes no more of a log than any other note does" (marks: List<i8>) {
  rows = "0,90,charge\n20,94,note\n50,99,fc\n" + marks.map(time => "{time},,note\n").join("")
  var log = parse_rows(rows.replace("note", "dry end"))
  log.events.dry_end = none
  expect log == parse_rows(rows)
}

test "a log that lacks an event is refused" {
  expect parse_rows("") fails :no_events
  expect parse_rows("0,90\n5,95,first crack") fails :no_event(:charge)
  expect parse_rows("0,90,charge\n5,95,first crack end") fails :no_event(:first_crack)
}

test "a log whose events make no sense is refused" {
  expect parse_rows("0,90,fc\n{each(0, 5)},95,charge") fails :crack_not_after_charge
  expect parse_rows("0,90,charge\n4,94,drop\n5,95,fc") fails :drop_before_crack
  expect parse_rows("0,90,charge\n4,94,fc\n5,95,fc") fails :repeated_event(4, :first_crack)
}
