// Why the tallies that `reachable` and `lightest` find account for whatever really happened.
part of verdict

spec fn has_every_booking(rules: Rules, unseen: [Booking]) -> Bool {
  every booking: Booking {
    if rules.could_give(booking) { unseen.has(booking) }
  }
}

spec fn has_mildest_bookings(rules: Rules, facts: Facts, unseen: [Booking]) -> Bool {
  every booking: Booking {
    if rules.could_give(booking) and is_mildest(rules, facts.booking, booking) {
      unseen.has(booking)
    }
  }
}

spec fn lists_events(rules: Rules, facts: Facts, unseen: [Booking], options: [Event]) -> Bool {
  every event: Event {
    if could_be(rules, facts, event)
        and (event.booking == facts.booking or unseen.has(event.booking)) {
      options.has(event)
    }
  }
}

spec fn follows(rules: Rules, tallies: Set<Tally>, options: [Event], next: Set<Tally>) -> Bool {
  every tally in tallies {
    every event in options {
      tally.checked_after(rules, event) is some(after) and next.has(after)
    }
  }
}

// The player's true tally is among these.
spec fn holds_truth(rules: Rules, past: [Facts], tallies: Set<Tally>) -> Bool {
  every events: [Event] {
    if could_all_be(rules, past, events) and tally_after(rules, events) is some(truth) {
      tallies.has(truth)
    }
  }
}

// One of these has the player's true warnings, and no more to serve than the player really has.
spec fn holds_lower_bound(rules: Rules, past: [Facts], tallies: Set<Tally>) -> Bool {
  every events: [Event] {
    if could_all_be(rules, past, events) and tally_after(rules, events) is some(truth) {
      any tally in tallies { tally.is_within(truth) }
    }
  }
}

// Leaving out a dismissal never leaves a player with more to serve.
proof fn less_stays_less(rules: Rules, low: Tally, high: Tally, mild: Event, event: Event) {
  require low.is_within(high)
  require mild == event or mild == without_dismissal(event)
  claim if low.checked_after(rules, mild) is some(a)
      and high.checked_after(rules, event) is some(b) {
    a.is_within(b)
  }
}

spec fn without_dismissal(event: Event) -> Event {
  Event { ..event, booking: Booking { is_warned: event.booking.is_warned } }
}

proof fn lower_bound_is_kept(
  rules: Rules,
  past: [Facts],
  unseen: [Booking],
  options: [Event],
  tallies: Set<Tally>,
  next: Set<Tally>,
) {
  require past.size > 0, has_mildest_bookings(rules, past[past.size - 1], unseen)
  require lists_events(rules, past[past.size - 1], unseen, options),
    follows(rules, tallies, options, next)
  require holds_lower_bound(rules, past[..past.size - 1], tallies)
  claim holds_lower_bound(rules, past, next)

  last = past.size - 1
  prove every events: [Event] {
    if could_all_be(rules, past, events) and tally_after(rules, events) is some(truth) {
      any tally in next { tally.is_within(truth) }
    }
  } by {
    event = events[last]
    mild = if is_mildest(rules, past[last].booking, event.booking) {
      event
    } else {
      without_dismissal(event)
    }

    if tally_after(rules, events[..last]) is some(before)
        and tally_after(rules, events) is some(truth) {
      prove every low in tallies {
        if low.is_within(before) {
          any tally in next { tally.is_within(truth) }
        }
      } by {
        less_stays_less(rules, low, before, mild, event)
      }
    }
  }
}
