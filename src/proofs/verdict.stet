// Why the tallies that `reachable` finds account for whatever really happened.
part of verdict

spec fn has_every_booking(rules: Rules, unseen: [Booking]) -> Bool {
  every booking: Booking {
    if rules.could_give(booking) { unseen.has(booking) }
  }
}

spec fn has_every_warning(unseen: [Booking]) -> Bool {
  unseen.has(Booking {}) and unseen.has(Booking { is_warned: true })
}

spec fn lists_events(facts: Facts, unseen: [Booking], options: [Event]) -> Bool {
  every event: Event {
    if agrees(facts, event) and (facts.booking is not none or unseen.has(event.booking)) {
      options.has(event)
    }
  }
}

spec fn follows(rules: Rules, tallies: Set<Tally>, options: [Event], next: Set<Tally>) -> Bool {
  every tally in tallies {
    every event in options {
      tally.checked_after(rules, event) is some(after) and next.has(after)
    }
  }
}

// The player's true tally is among these.
spec fn holds_truth(rules: Rules, past: [Facts], tallies: Set<Tally>) -> Bool {
  every events: [Event] {
    if could_all_be(rules, past, events) and tally_after(rules, events) is some(truth) {
      tallies.has(truth)
    }
  }
}

spec fn is_within(low: Tally, high: Tally) -> Bool {
  low.warnings == high.warnings
    and 0 <= low.league <= high.league
    and 0 <= low.cup <= high.cup
    and 0 <= low.both <= high.both
}

// One of these has the player's true warnings, and no more to serve than the player really has.
spec fn holds_lower_bound(rules: Rules, past: [Facts], tallies: Set<Tally>) -> Bool {
  every events: [Event] {
    if could_all_be(rules, past, events) and tally_after(rules, events) is some(truth) {
      any tally in tallies { is_within(tally, truth) }
    }
  }
}

// Leaving out a dismissal never leaves a player with more to serve.
proof fn less_stays_less(rules: Rules, low: Tally, high: Tally, mild: Event, event: Event) {
  require is_within(low, high)
  require mild == event or mild == without_dismissal(event)
  claim if low.checked_after(rules, mild) is some(a)
      and high.checked_after(rules, event) is some(b) {
    is_within(a, b)
  }
}

spec fn without_dismissal(event: Event) -> Event {
  Event { ..event, booking: Booking { is_warned: event.booking.is_warned } }
}

proof fn lower_bound_is_kept(
  rules: Rules,
  past: [Facts],
  unseen: [Booking],
  options: [Event],
  tallies: Set<Tally>,
  next: Set<Tally>,
) {
  require past.size > 0, has_every_warning(unseen)
  require lists_events(past[past.size - 1], unseen, options), follows(rules, tallies, options, next)
  require holds_lower_bound(rules, past[..past.size - 1], tallies)
  claim holds_lower_bound(rules, past, next)

  last = past.size - 1
  prove every events: [Event] {
    if could_all_be(rules, past, events) and tally_after(rules, events) is some(truth) {
      any tally in next { is_within(tally, truth) }
    }
  } by {
    event = events[last]
    mild = if past[last].booking is none { without_dismissal(event) } else { event }
    if tally_after(rules, events[..last]) is some(before)
        and tally_after(rules, events) is some(truth) {
      prove every low in tallies {
        if is_within(low, before) {
          any tally in next { is_within(tally, truth) }
        }
      } by {
        less_stays_less(rules, low, before, mild, event)
      }
    }
  }
}
