// Divides a roast into stages at its milestones.
import ./milestones { Milestone, Milestones }
import ./timeline { Micros }

// Each length is none if a milestone at either end is. `total` is from charge to drop.
pub data Stages { drying: Micros?, browning: Micros?, development: Micros?, total: Micros? }

fn time_between(earlier: Milestone?, later: Milestone?) -> Micros? {
  (some(start), some(end)) = (earlier, later) else return none
  end.micros() - start.micros()
}

pub fn Stages.new(found: Milestones) -> Stages {
  claim result.drying == found.dry_end?.micros() and result.total == found.drop?.micros()
  claim (result.browning is none) == (found.dry_end is none)
  claim (result.development is none) == (found.drop is none)

  // No stage is negative, and no time is lost or counted twice.
  claim every stage in [result.drying, result.browning, result.development] {
    if stage is some(length) { length >= 0 }
  }

  claim if result.drying is some(drying) and result.browning is some(browning) {
    drying + browning == found.first_crack.micros()
  }

  claim if result.development is some(development) {
    result.total is some(total) and found.first_crack.micros() + development == total
  }

  Stages {
    drying: time_between(found.charge, found.dry_end),
    browning: time_between(found.dry_end, found.first_crack),
    development: time_between(found.first_crack, found.drop),
    total: time_between(found.charge, found.drop),
  }
}

// With more places, placing a dry end to the microsecond could break a tie in rounding.
pub type Percent = Decimal(6)

pub fn Stages.share_of(self, length: Micros?) -> Percent? {
  (some(stage), some(total)) = (length, @total) else return none
  whole: Percent = 100
  whole.mul_div(stage, total, :half_up)
    else panic("a stage is part of a roast that takes some time")
}
