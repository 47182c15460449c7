import ./helpers { probe_from }

fn stages_in(rows: Str) -> Stages { Stages(milestones.find(probe_from(rows), none)) }

test "a stage may take no time" {
  expect stages_in("0,145,charge 4,150,fc 4,,drop")
    == Stages { drying: 4_000_000, browning: 0, development: 0, total: 4_000_000 }
}

test "the longest roast that a log can hold has stages" {
  stages = stages_in("-1000000000000,90,charge 0,,yellow 500000000000,95,fc 1000000000000,99,drop")
  expect stages.share_of(stages.drying) == 50 and stages.share_of(stages.browning) == 25
}
