// Decides whether a player may play, when some of what happened in earlier games isn't known.
part proofs/verdict

import ./ledger { Event, replay }
import ./rules { Booking, Competition, Rules, Warnings }
import ./tally { Tally, tally_after }

// What's known of one player in one game. A fact that isn't known is none.
pub data Facts {
  competition: Competition,
  qualifies: Bool?,
  appeared: Bool?,
  booking: Booking,  // for the cards that are on file
  may_have_more_cards: Bool = false,
}

pub fn Facts.is_certain(self) -> Bool {
  @qualifies is not none and @appeared is not none and not @may_have_more_cards
}

pub type Verdict = sit_out | check | clear

// The game as far as the reports go: it served nothing unless they show that it did, and there were
// no cards but theirs.
pub fn Facts.on_file(self) -> Event {
  claim agrees(self, result) and result.booking == @booking
  claim (result.qualifies and not result.appeared) == (@qualifies == true and @appeared == false)

  Event {
    competition: @competition,
    qualifies: @qualifies else false,
    appeared: @appeared else true,
    booking: @booking,
  }
}

// Whether the event could be the truth about a game of which these facts are known.
pub spec fn could_be(rules: Rules, facts: Facts, event: Event) -> Bool {
  agrees(facts, event)
    and (event.booking == facts.booking
      or (rules.could_give(event.booking) and rules.could_grow(facts.booking, event.booking)))
}

pub spec fn agrees(facts: Facts, event: Event) -> Bool {
  event.competition == facts.competition
    and (facts.qualifies is none or facts.qualifies == event.qualifies)
    and (facts.appeared is none or facts.appeared == event.appeared)
    and (event.booking == facts.booking or (facts.may_have_more_cards and event.appeared))
}

pub spec fn could_all_be(rules: Rules, past: [Facts], events: [Event]) -> Bool {
  events.size == past.size and every at in 0..past.size { could_be(rules, past[at], events[at]) }
}

// Decides about a game in this competition, given the player's earlier games in order. The answer
// is `check` if it depends on something that isn't known.
pub fn decide(rules: Rules, past: [Facts], competition: Competition) -> Verdict {
  // Whatever the missing reports hold, a player who's declared clear isn't suspended, and one who's
  // told to sit out is.
  claim every events: [Event] {
    if could_all_be(rules, past, events) and tally_after(rules, events) is some(truth) {
      (result is not :clear or not truth.bars(competition))
        and (result is not :sit_out or truth.bars(competition))
    }
  }

  bookings = rules.possible_bookings()
  if replay(rules, past.map(facts => facts.on_file())).bars(competition) {
    // A game in doubt may have served the ban, which is quick to see without trying any cards.
    if not reachable(rules, past, []).all(tally => tally.bars(competition)) { return :check }

    // Unseen cards don't always add to a ban. A warning could bring one forward, to before a game
    // that the player missed, and a graver dismissal's ban might not cross competitions.
    tallies = lightest(rules, past, bookings)
    return if tallies.all(tally => tally.bars(competition)) { :sit_out } else { :check }
  }

  // The same cards in every missing report nearly always show that a ban is possible. That saves
  // trying all of the mixtures, which are many when many reports are missing.
  for booking in bookings {
    supposed = past.map(facts => facts.supposing(rules, booking))
    if reachable(rules, supposed, []).any(tally => tally.bars(competition)) { return :check }
  }

  if reachable(rules, past, bookings).any(tally => tally.bars(competition)) {
    :check
  } else {
    :clear
  }
}

// Settles a doubt about cards with this booking if it's possible, and otherwise as they're on file.
fn Facts.supposing(self, rules: Rules, booking: Booking) -> Facts {
  is_possible = @may_have_more_cards and @appeared != false and rules.could_grow(@booking, booking)
  if is_possible { Facts { ..self, appeared: true, booking } } else { self }
}

// Every tally that the player could have, if each game whose cards are in doubt came to what's on
// file, or to one of the `unseen` bookings.
fn reachable(rules: Rules, past: [Facts], unseen: [Booking]) -> Set<Tally> {
  claim if has_every_booking(rules, unseen) { holds_truth(rules, past, result) }

  var tallies = Set.of([Tally {}])
  for at, facts in past {
    invariant if has_every_booking(rules, unseen) { holds_truth(rules, past[..at], tallies) }

    tallies = advance(rules, tallies, facts.possible_events(rules, unseen))
  }

  tallies
}

// Like `reachable`, but without the tallies that only owe more than another, which are most of
// them.
fn lightest(rules: Rules, past: [Facts], unseen: [Booking]) -> Set<Tally> {
  proved require has_every_booking(rules, unseen)
  claim holds_lower_bound(rules, past, result)

  var tallies = Set.of([Tally {}])
  for at, facts in past {
    // However the games so far really went, one of these tallies owes no more than the player does.
    invariant holds_lower_bound(rules, past[..at], tallies)

    mildest = unseen.filter(booking => is_mildest(rules, facts.booking, booking))
    options = facts.possible_events(rules, mildest)
    next = advance(rules, tallies, options)
    proof lower_bound_is_kept(rules, past[..at + 1], mildest, options, tallies, next)
    tallies = without_heavier(next)
  }

  tallies
}

// A dismissal only adds to what's owed, so it needn't be tried unless the cards on file call for
// one.
fn is_mildest(rules: Rules, on_file: Booking, booking: Booking) -> Bool {
  booking.dismissal is none or not rules.could_grow(on_file, Booking { ..booking, dismissal: none })
}

fn without_heavier(tallies: Set<Tally>) -> Set<Tally> {
  claim every tally in tallies {
    result.has(tally) or any lighter in result { lighter.is_within(tally) }
  }

  var kept = Set<Tally>(), by_warnings = Map<Warnings, List<Tally>>()
  lightest_first = tallies.keys().sorted_by(each => (each.both, each.league, each.cup))
  for at, tally in lightest_first {
    invariant every _, alike in by_warnings {
      every each in alike { kept.has(each) }
    }

    invariant every done in lightest_first[..at] {
      kept.has(done) or any lighter in kept { lighter.is_within(done) }
    }

    edit alike = by_warnings.get_or_insert(tally.warnings, [])
    if alike.any(lighter => lighter.is_within(tally)) { continue }
    alike.push(tally)
    kept.add(tally)
  }

  kept
}

fn advance(rules: Rules, tallies: Set<Tally>, events: [Event]) -> Set<Tally> {
  claim follows(rules, tallies, events, result)

  var next = Set<Tally>()
  for tally in tallies {
    for event in events { next.add(tally.after(rules, event)) }
  }

  next
}

fn Facts.possible_events(self, rules: Rules, unseen: [Booking]) -> List<Event> {
  claim lists_events(rules, self, unseen, result)

  var bookings: List<Booking> = [@booking]
  if @may_have_more_cards {
    bookings.append(unseen.filter(each => each != @booking and rules.could_grow(@booking, each)))
  }

  var events = List<Event>()
  for at, booking in bookings {
    invariant every event: Event {
      if agrees(self, event) and bookings[..at].has(event.booking) { events.has(event) }
    }

    // Only a player who's there can be shown a card.
    could_be_out = @appeared != true and booking == @booking
    event = Event { competition: @competition, qualifies: false, appeared: false, booking }
    if could_be_out { events.extend(@for_either_ruling(event)) }
    if @appeared != false {
      events.extend(@for_either_ruling(Event { ..event, appeared: true }))
    }
  }

  events
}

fn Facts.for_either_ruling(self, event: Event) -> List<Event> {
  if @qualifies is some(qualifies) { return [Event { ..event, qualifies }] }
  [Event { ..event, qualifies: false }, Event { ..event, qualifies: true }]
}
