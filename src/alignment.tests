import ./helpers { seconds }

const quick = Events { charge: 0, first_crack: 480_000, end: 600_000 }
const slow = Events { charge: 20_000, first_crack: 620_000, end: 710_000 }

test "the time to first crack is stretched evenly" {
  aligned = before_crack(quick, slow)
  expect aligned.part(seconds(120, 240)).batch == seconds(170, 320)
  expect aligned.reference_span(seconds(170, 320)) == seconds(120, 240)
}

test "the time after first crack is compared until one roast ends" {
  expect after_crack(quick, slow)
    == Aligned { reference: seconds(480, 570), batch: seconds(620, 710) }
}
