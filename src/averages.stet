// Works out a roast's average rate of rise from each milestone to the next.
import ./milestones { Milestone, Milestones }
import ./probe { Probe }
import ./timeline { Millis, Span, Time, micros_per_milli, minute, second }

const shortest_average: Millis = 5 * second
const picos_per_milli = 1_000_000_000

// In degrees per minute. With more places, the rounding in a milestone could break a tie.
pub type Average = Decimal(6)

// Each is from the milestone before the one that it names, and is none if it can't be told.
pub data Averages { to_dry_end: Average?, to_first_crack: Average?, to_drop: Average? }

// `probe` is the one that the milestones were found in.
pub fn Averages.new(found: Milestones, probe: Probe) -> Averages {
  claim result.to_dry_end == average_between(probe, found.turning_point, found.dry_end)
  claim result.to_first_crack == average_between(probe, found.dry_end, found.first_crack)
  claim result.to_drop == average_between(probe, found.first_crack, found.drop)

  Averages {
    to_dry_end: average_between(probe, found.turning_point, found.dry_end),
    to_first_crack: average_between(probe, found.dry_end, found.first_crack),
    to_drop: average_between(probe, found.first_crack, found.drop),
  }
}

spec fn picos_between(start: Milestone, end: Milestone) -> i128 { end.picos() - start.picos() }

// The span is the shortest that holds both milestones.
spec fn just_holds(span: Span, charge: Time, start: Milestone, end: Milestone) -> Bool {
  0 <= start.micros() - (span.start - charge) * 1000 < 1000
    and 0 <= (span.end - charge) * 1000 - end.micros() < 1000
}

// To the nearest millionth, that's the degrees gained per minute, which is 6e13 picoseconds.
spec fn is_rate_between(average: Average, start: Milestone, end: Milestone) -> Bool {
  (some(first), some(last)) = (start.degrees, end.degrees) else return false
  (gained, elapsed) = (last.units - first.units, picos_between(start, end))
  (average.units * 1000 * elapsed - gained * 60_000_000_000_000).abs() <= 500 * elapsed
}

fn average_between(probe: Probe, earlier: Milestone?, later: Milestone?) -> Average? {
  claim if result is some(average) {
    earlier is some(a)
      and later is some(b)
      and picos_between(a, b) >= 5_000_000_000_000
      and is_rate_between(average, a, b)
  }

  // No millisecond that an average reaches into is unknown.
  spec origin = probe.log.events.charge
  claim if result is not none and earlier is some(a) and later is some(b) {
    every milli: Span {
      if milli.end == milli.start + 1
          and a.micros() < (milli.end - origin) * 1000
          and (milli.start - origin) * 1000 < b.micros() {
        probe.knows(milli)
      }
    }
  }

  // It's given whenever it can be.
  claim if result is none and earlier is some(a) and later is some(b) {
    a.degrees is none
      or b.degrees is none
      or picos_between(a, b) < 5_000_000_000_000
      or any span: Span { just_holds(span, origin, a, b) and not probe.knows(span) }
  }

  (start, end) = (try earlier, try later)
  gained = (try end.degrees) - (try start.degrees)
  elapsed = end.picos() - start.picos()
  if elapsed < shortest_average * picos_per_milli { return none }

  // Like any rate, it's never taken across unknown time, though both of its ends are known.
  charge = probe.log.events.charge
  between = Span {
    start: charge + start.micros().floor_div(micros_per_milli),
    end: charge + end.micros().ceil_div(micros_per_milli),
  }

  if probe.curve_over(between) is none { return none }
  billionths = i128(gained.units)
  millionths = (billionths * minute * picos_per_milli).div_round(1000 * elapsed, :half_up)
    else panic("some time has elapsed")
  Average.units(Int(millionths))
}
