test "times are seconds, m:ss or h:mm:ss" {
  expect parse_time("90") == 90_000
  expect parse_time("1:30.25") == 90_250
  expect parse_time("1:02:03") == 3_723_000
  expect parse_time("-0:05") == -5000
  expect parse_time("0.30000000000000004") == 300
  expect parse_time("1799213938.001") == 1_799_213_938_001
}

test "anything else isn't a time" {
  text = each("", "-", "--1", "1:60", "1:5", "1:", "1:00:00:00", "1.5e3", "nan", "1000000000001")
  expect parse_time(text) is none
}

test "a time that's written exactly reads back" (elapsed: u32) {
  expect parse_time(exact_clock(elapsed)) == Int(elapsed)
}

test "a span is shown to the nearest second, unless it's shorter than one" {
  expect Span { start: 5000, end: 64_500 }.text_since(5000) == "0:00-1:00"
  expect Span { start: 5600, end: 5900 }.text_since(5000) == "0:00.600-0:00.900"
}

test "spans that touch don't overlap" {
  span = Span { start: 0, end: 10 }
  expect not span.overlaps(Span { start: 10, end: 20 })
  expect span.overlaps(Span { start: 9, end: 20 })
  expect span.contains(span) and not span.contains(Span { start: 9, end: 11 })
}
