// Decides whether a player may play, when some of what happened in earlier games isn't known.
part proofs/verdict

import ./ledger { Event, replay }
import ./rules { Booking, Competition, Rules }
import ./tally { Tally, tally_after }

// What's known of one player in one game. A fact that isn't known is none.
pub data Facts { competition: Competition, qualifies: Bool?, appeared: Bool?, booking: Booking? }

pub fn Facts.is_certain(self) -> Bool {
  @qualifies is not none and @appeared is not none and @booking is not none
}

pub type Verdict = sit_out | check | clear

// The game as far as the reports go: it served nothing unless they show that it did, and there were
// no cards but theirs.
pub fn Facts.on_file(self) -> Event {
  claim agrees(self, result) and (@booking is not none or result.booking == Booking {})
  claim (result.qualifies and not result.appeared) == (@qualifies == true and @appeared == false)

  Event {
    competition: @competition,
    qualifies: @qualifies else false,
    appeared: @appeared else true,
    booking: @booking else Booking {},
  }
}

// Whether the event could be the truth about a game of which these facts are known.
pub spec fn could_be(rules: Rules, facts: Facts, event: Event) -> Bool {
  agrees(facts, event) and (facts.booking is not none or rules.could_give(event.booking))
}

pub spec fn agrees(facts: Facts, event: Event) -> Bool {
  event.competition == facts.competition
    and (facts.qualifies is none or facts.qualifies == event.qualifies)
    and (facts.appeared is none or facts.appeared == event.appeared)
    and match facts.booking {
      some(booking) => event.booking == booking
      none => event.appeared or event.booking == Booking {}
    }
}

pub spec fn could_all_be(rules: Rules, past: [Facts], events: [Event]) -> Bool {
  events.size == past.size and every at in 0..past.size { could_be(rules, past[at], events[at]) }
}

// Decides about a game in this competition, given the player's earlier games in order. The answer
// is `check` if it depends on something that isn't known.
pub fn decide(rules: Rules, past: [Facts], competition: Competition) -> Verdict {
  // Whatever the missing reports hold, a player who's declared clear isn't suspended, and one who's
  // told to sit out is.
  claim every events: [Event] {
    if could_all_be(rules, past, events) and tally_after(rules, events) is some(truth) {
      (result is not :clear or not truth.bars(competition))
        and (result is not :sit_out or truth.bars(competition))
    }
  }

  if replay(rules, past.map(facts => facts.on_file())).bars(competition) {
    // An unseen dismissal could only add to a ban. But an unseen warning could bring one forward,
    // to before a game that the player missed.
    tallies = reachable(rules, past, [Booking {}, Booking { is_warned: true }])
    return if tallies.all(tally => tally.bars(competition)) { :sit_out } else { :check }
  }

  // The same cards in every missing report nearly always show that a ban is possible. That saves
  // trying all of the mixtures, which are many when many reports are missing.
  bookings = rules.possible_bookings()
  for booking in bookings {
    if reachable(rules, past, [booking]).any(tally => tally.bars(competition)) { return :check }
  }

  if reachable(rules, past, bookings).any(tally => tally.bars(competition)) {
    :check
  } else {
    :clear
  }
}

// Every tally that the player could have, if each missing report holds one of the `unseen`
// bookings.
fn reachable(rules: Rules, past: [Facts], unseen: [Booking]) -> Set<Tally> {
  claim if has_every_booking(rules, unseen) { holds_truth(rules, past, result) }
  claim if has_every_warning(unseen) { holds_lower_bound(rules, past, result) }

  var tallies = Set.of([Tally {}])
  for at, facts in past {
    invariant if has_every_booking(rules, unseen) { holds_truth(rules, past[..at], tallies) }

    options = facts.possible_events(unseen)
    next = advance(rules, tallies, options)

    prove if has_every_warning(unseen) { holds_lower_bound(rules, past[..at + 1], next) } by {
      lower_bound_is_kept(rules, past[..at + 1], unseen, options, tallies, next)
    }

    tallies = next
  }

  tallies
}

fn advance(rules: Rules, tallies: Set<Tally>, events: [Event]) -> Set<Tally> {
  claim follows(rules, tallies, events, result)

  var next = Set<Tally>()
  for tally in tallies {
    for event in events { next.add(tally.after(rules, event)) }
  }

  next
}

fn Facts.possible_events(self, unseen: [Booking]) -> List<Event> {
  claim lists_events(self, unseen, result)

  bookings: List<Booking> = if @booking is some(known) { [known] } else { copy unseen }
  var events = List<Event>()
  for at, booking in bookings {
    invariant every event: Event {
      if agrees(self, event) and bookings[..at].has(event.booking) { events.has(event) }
    }

    // Only a player who's there can be shown a card.
    could_be_out = @appeared != true and (@booking is not none or booking == Booking {})
    event = Event { competition: @competition, qualifies: false, appeared: false, booking }
    if could_be_out { events.extend(@for_either_ruling(event)) }
    if @appeared != false {
      events.extend(@for_either_ruling(Event { ..event, appeared: true }))
    }
  }

  events
}

fn Facts.for_either_ruling(self, event: Event) -> List<Event> {
  if @qualifies is some(qualifies) { return [Event { ..event, qualifies }] }
  [Event { ..event, qualifies: false }, Event { ..event, qualifies: true }]
}
