// Finds when a log's events happened, from the rows that mark them.
import ../roast_log { Events }
import ../timeline { Time }
import ./entries { Entry }
import ./names { Event }
import ./refusal { Refusal }

spec fn is_marked(event: Event, entries: [Entry]) -> Bool {
  any entry in entries { entry.marks(event) }
}

// Any two marks are in the order of their events, and marks of the same event agree.
spec fn marks_make_sense(entries: [Entry]) -> Bool {
  every a in entries {
    every b in entries {
      (not (a.marks(:charge) and b.marks(:charge)) or a.time == b.time)
        and (not (a.marks(:first_crack) and b.marks(:first_crack)) or a.time == b.time)
        and (not (a.marks(:drop) and b.marks(:drop)) or a.time == b.time)
        and (not (a.marks(:charge) and b.marks(:first_crack)) or a.time < b.time)
        and (not (a.marks(:first_crack) and b.marks(:drop)) or a.time <= b.time)
    }
  }
}

fn time_of(event: Event, entries: [Entry]) -> Time? {
  claim if succeeds {
    (result is none) == not entries.any(entry => entry.marks(event))
  }

  claim if succeeds {
    every entry in entries {
      if entry.marks(event) { result == entry.time }
    }
  }

  first = try entries.first_where(entry => entry.marks(event))
  if entries.first_where(entry => entry.marks(event) and entry.time != first.time) is some(other) {
    fail Refusal.repeated_event(other.line, event)
  }

  first.time
}

fn earliest_dry_end(entries: [Entry], charge: Time, first_crack: Time) -> Time? {
  marked = entries.filter(entry => charge < entry.time < first_crack and entry.marks(:dry_end))
  marked.min_by(entry => entry.time)?.time
}

pub fn find_events(entries: [Entry]) -> Events {
  // A log that lacks either event is refused.
  claim if not entries.any(entry => entry.marks(:charge)) { fails }
  claim if not entries.any(entry => entry.marks(:first_crack)) { fails }

  // A log whose marks make sense is refused only for the event that it lacks.
  spec has_charge = is_marked(:charge, entries)
  spec has_crack = is_marked(:first_crack, entries)
  claim succeeds == (has_charge and has_crack and marks_make_sense(entries))
  claim if marks_make_sense(entries) and not has_charge {
    if has_crack { fails :no_event(:charge) } else { fails :no_events }
  }

  claim if marks_make_sense(entries) and has_charge and not has_crack {
    fails :no_event(:first_crack)
  }

  // Each event is exactly where the log marks it.
  claim if succeeds {
    every entry in entries {
      if entry.marks(:charge) { result.charge == entry.time }
    }
  }

  claim if succeeds {
    every entry in entries {
      if entry.marks(:first_crack) { result.first_crack == entry.time }
    }
  }

  // Dry end is the earliest of its marks that's strictly between charge and first crack.
  claim if succeeds and result.dry_end is some(time) {
    any entry in entries { entry.marks(:dry_end) and entry.time == time }
  }

  claim if succeeds {
    every entry in entries {
      if entry.marks(:dry_end) and result.charge < entry.time < result.first_crack {
        result.dry_end is some(time) and time <= entry.time
      }
    }
  }

  // The roast ends at its drop, or else at the latest row.
  claim if succeeds { result.has_drop == is_marked(:drop, entries) }
  claim if succeeds {
    if is_marked(:drop, entries) {
      every entry in entries {
        if entry.marks(:drop) { result.end == entry.time }
      }
    } else {
      (any entry in entries { result.end == entry.time })
        and every entry in entries { entry.time <= result.end }
    }
  }

  (charge, first_crack) = match (time_of(:charge, entries), time_of(:first_crack, entries)) {
    (some(charged), some(cracked)) => (charged, cracked)
    (none, none) => fail Refusal.no_events
    (none, _) => fail Refusal.no_event(:charge)
    (_, none) => fail Refusal.no_event(:first_crack)
  }

  if first_crack <= charge { fail Refusal.crack_not_after_charge }

  latest = entries.max_by(entry => entry.time) else panic("the events came from entries")
  drop = time_of(:drop, entries)
  end = drop else latest.time
  if end < first_crack { fail Refusal.drop_before_crack }

  dry_end = earliest_dry_end(entries, charge, first_crack)
  Events { charge, dry_end, first_crack, end, has_drop: drop is not none }
}
