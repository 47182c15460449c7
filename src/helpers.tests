// Builds logs for the other tests, with times in seconds.
import ./probe { Probe }
import ./roast_log
import ./timeline { Span }

pub fn seconds(start: Int, end: Int) -> Span { Span { start: start * 1000, end: end * 1000 } }

// A log with a row for each second from charge, at 0, to `end`.
pub fn log_text(first_crack: Int, end: Int, degrees_at: fn(F64) -> F64?) -> Text {
  var text = "time,temperature,event\n0,,charge\n{first_crack},,first crack\n"
  for time in 0..=end {
    text.add(
      if degrees_at(F64(time)) is some(degrees) { "{time},{degrees}\n" } else { "{time},\n" }
    )
  }

  text
}

pub fn probe_of(first_crack: Int, end: Int, degrees_at: fn(F64) -> F64?) -> Probe {
  Probe(roast_log.parse(log_text(first_crack, end, degrees_at)))
}

// What a logger does next: take a run of readings, write a missing one, or write nothing for a
// while.
pub type Burst = readings(count: Few, gain: i8) | missing | silence(Few)
pub type Few = Int where 1 <= it <= 40

// Charge is at 0, and first crack may fall between readings, in a dropout or after the last row.
pub fn flaky_probe(bursts: [Burst], crack_millis: u16) -> Probe {
  var text = "time,bt,event\n0,,charge\n{(F64(crack_millis) + 1.0) / 1000.0},,fc\n", time = 0
  for burst in bursts {
    match burst {
      :readings(count, gain) => for i in 0..count {
        text.add("{time},{200.0 + F64(gain) * F64(i) / 100.0}\n")
        time += 1
      }
      :missing => {
        text.add("{time},\n")
        time += 1
      }
      :silence(length) => time += length
    }
  }

  Probe(roast_log.parse(text))
}
