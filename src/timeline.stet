// Times on a log's clock, and the spans between them.

// Whole milliseconds, so that events line up exactly.
pub type Millis = Int

pub const second: Millis = 1000
pub const minute: Millis = 60 * second

// For a time that's worked out, which whole milliseconds would round before it's shown.
pub type Micros = Int

pub const micros_per_milli = 1000

// Leaves room for Unix times, and keeps every millisecond exact in an F64.
const max_time: Millis = 1_000_000_000_000 * second

pub type Time = Millis where -max_time <= it <= max_time

pub data Span { start: Time, end: Time } where start <= end

pub fn Span.length(self) -> Millis { @end - @start }

pub fn Span.contains(self, inner: Span) -> Bool { @start <= inner.start and inner.end <= @end }

// Spans that only touch don't overlap.
pub fn Span.overlaps(self, other: Span) -> Bool { @start < other.end and other.start < @end }

// Returns none unless the spans have some time in common.
pub fn Span.intersection(self, other: Span) -> Span? {
  (start, end) = (max(@start, other.start), min(@end, other.end))
  if start < end { Span { start, end } } else { none }
}

// Reads seconds, m:ss or h:mm:ss. Each may have a minus sign and a fraction of a second.
pub fn parse_time(text: Str) -> Time? {
  (whole, fraction) = text.trim_prefix("-").cut('.')
  fields = whole.split(':').list()
  if fields.size > 3 { return none }

  var seconds = 0.0
  for index, field in fields {
    number = try field.to_u64()
    if index > 0 and (field.size != 2 or number >= 60) { return none }
    seconds = seconds * 60.0 + F64(number)
  }

  if fraction is some(digits) {
    if not digits.bytes.all(byte => byte.is_digit()) { return none }
    seconds += try "0.{digits}".to_float()
  }

  time = try (seconds * F64(second)).round().to_int(0, max_time)
  if text.starts_with("-") { -time } else { time }
}

// Writes an elapsed time as m:ss, to the nearest second.
pub fn clock(elapsed: Millis) -> Text {
  require elapsed >= 0

  seconds = (elapsed + second / 2) / second
  "{seconds / 60}:{(seconds % 60).zero_pad(2)}"
}

fn exact_clock(elapsed: Millis) -> Text {
  fraction = elapsed % second
  "{clock(elapsed - fraction)}.{fraction.zero_pad(3)}"
}

// Writes the span as times since `origin`. One that's under a second keeps its milliseconds, so
// that it doesn't look empty.
pub fn Span.text_since(self, origin: Time) -> Text {
  (start, end) = (@start - origin, @end - origin)
  if @length() < second { return "{exact_clock(start)}-{exact_clock(end)}" }
  "{clock(start)}-{clock(end)}"
}
