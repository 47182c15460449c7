import ../curve { Curve }
import ../helpers { parse_rows }
import ../roast_log { Events }
import ../run_helpers { batch_report }

test "a log has its readings and its events" {
  log = parse_rows("-5,200\n0,199.5,charge\n4:00,150,dry end\n8:00,196,first crack\n9:00,204\n")
  expect log.events == Events { charge: 0, dry_end: 240_000, first_crack: 480_000, end: 540_000 }
  expect log.readings.map(reading => reading.degrees) == [200.0, 199.5, 150.0, 196.0, 204.0]
}

test "an event may have a row of its own, anywhere in the file" {
  log = parse_rows("0,90\n1,91\n2,92\n1.5,,first crack\n0.25,,charge")
  expect log.events == Events { charge: 250, first_crack: 1500, end: 2000 }
  expect log.bare_labels == [250, 1500] and log.missing.is_empty()
}

test "a damaged log is refused or compared, and never crashes the program" (
  damage: List<(u8, u8)>,
) {
  intact = "time,bt,event\n-5,99\n0,90,charge\n10,92\n20,94\n30,\n40,98\n0:50,99,fc\n60,99,drop\n"
  symbols = "0123456789.,:-\"\n"
  var bytes = copy intact.bytes
  for (position, symbol) in damage.first_items(3) {
    bytes[Int(position) % bytes.size] = symbols[Int(symbol) % symbols.size]
  }

  log = parse(bytes.utf8_lossy()) catch refusal {
    expect not refusal.explanation().is_empty()
    return
  }

  (damaged, good) = (Curve(log), Curve(parse(intact)))
  expect batch_report(good, damaged).contains("After first crack")
  expect batch_report(damaged, good).contains("After first crack")
}
