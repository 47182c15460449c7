// Judges a log's unit, from that log alone.
import ./degrees { to_degrees }
import ./roast_log { Reading, RoastLog, times_increase }
import ./timeline { minute }

pub type Unit = celsius | fahrenheit

// The reading is in the roast, and no other is nearer to first crack on its side. One that's at
// first crack is on both sides.
spec fn is_nearest(log: RoastLog, reading: Reading) -> Bool {
  crack = log.events.first_crack
  log.events.charge <= reading.time <= log.events.end and every other in log.readings {
    not (reading.time < other.time <= crack) and not (crack <= other.time < reading.time)
  }
}

// Beans crack at about 200 °C, which is nearly twice that in °F. Returns none if it's unclear.
// This only decides the warning of mixed units. `milestones.usual_dry_end` has a rule of its own.
pub fn seeming_unit(log: RoastLog) -> Unit? {
  claim (result is some(:fahrenheit)) == any reading in log.readings {
    is_nearest(log, reading) and to_degrees(reading.degrees) > 300
  }

  claim (result is some(:celsius))
    == ((every reading in log.readings {
      if is_nearest(log, reading) { to_degrees(reading.degrees) < 250 }
    })
      and any reading in log.readings {
        is_nearest(log, reading) and reading.time >= log.events.first_crack - 60_000
      })

  proof times_increase(log.readings)
  (charge, crack, end) = (log.events.charge, log.events.first_crack, log.events.end)
  var nearest = List<Reading>()
  if log.readings.last_where(reading => charge <= reading.time <= crack) is some(before) {
    nearest.push(before)
  }

  if log.readings.first_where(reading => crack <= reading.time <= end) is some(after) {
    nearest.push(after)
  }

  if nearest.any(reading => to_degrees(reading.degrees) > 300) { return :fahrenheit }

  // A roast in °F is under 250 too, earlier on.
  is_recent = nearest.any(reading => reading.time >= crack - minute)
  if is_recent and nearest.all(reading => to_degrees(reading.degrees) < 250) {
    :celsius
  } else {
    none
  }
}

pub fn seem_mixed(reference: RoastLog, batch: RoastLog) -> Bool {
  seeming_unit(reference) is some(one) and seeming_unit(batch) is some(other) and one != other
}
