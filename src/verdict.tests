import ./rules { Penalty, Scope, Threshold }
import ./samples { sample_rules }

fn absent(competition: Competition = :league) -> Facts {
  Facts { competition, qualifies: true, appeared: false, booking: Booking {} }
}

fn played(yellows: Size = 0, reds: [Text] = []) -> Facts {
  Facts { ..absent(), appeared: true, booking: sample_rules().judge(yellows, reds) }
}

fn missing(competition: Competition = :league) -> Facts {
  Facts { competition, qualifies: true, appeared: none, booking: none }
}

fn for_league(past: [Facts]) -> Verdict { decide(sample_rules(), past, :league) }

test "with every report in, nobody needs checking" {
  expect for_league([]) == :clear
  expect for_league([played(yellows: 2)]) == :sit_out
  expect for_league([played(yellows: 2), absent()]) == :clear
}

test "a missing report could have served a ban" {
  expect for_league([played(yellows: 2), missing()]) == :check
}

test "a ban that a missing report couldn't have finished still stands" {
  expect for_league([played(reds: ["serious foul play"]), missing()]) == :sit_out
  expect for_league([missing(), played(yellows: 2)]) == :sit_out
}

test "a missing report could hold a red card, until enough games have been missed to serve it" {
  expect for_league([missing(:cup), played(), played(), played()]) == :check
  expect for_league([missing(:cup), absent(), absent()]) == :check
  expect for_league([missing(:cup), absent(), absent(), absent()]) == :clear
}

test "a missing report could hold a warning that brings a ban on, or forward" {
  warned = played(yellows: 1)
  expect for_league([missing(), absent(), absent(), absent(), warned]) == :clear
  expect for_league([missing(), absent(), absent(), absent(), warned, warned]) == :check
  expect for_league([missing(), warned, warned, warned]) == :sit_out
  expect for_league([missing(), warned, warned, absent(), warned]) == :check
}

test "a ban is found that takes different cards in two missing reports" {
  // One unseen warning makes the last one the third. With two, the ban came sooner and was served.
  warned = played(yellows: 1)
  past = [missing(), missing()] + List.filled(6, absent()) + [warned, absent(), warned]
  expect for_league(past) == :check
}

test "a whole season of missing reports is decided" {
  season = List.filled_by(60, at => missing(if at % 6 == 0 { :cup } else { :league }))
  expect for_league(season) == :check
  expect for_league(season + [played(yellows: 2)]) == :sit_out
}

// ## Against trying every way to fill in the reports

type Kind = absent | postponed | clean | warned | sent_off | violent | not_yet_played | no_lineup
type Few = Int where 1 <= it <= 3
type Known = List<(Competition, Kind)> where it.size <= 10
type Gaps = List<(Competition, u8)> where it.size <= 3

fn facts_of(rules: Rules, competition: Competition, kind: Kind) -> Facts {
  present = Facts { ..absent(competition), appeared: true }
  match kind {
    :absent => absent(competition)
    :postponed => Facts { ..absent(competition), qualifies: false }
    :clean => present
    :warned => Facts { ..present, booking: rules.judge(1, []) }
    :sent_off => Facts { ..present, booking: rules.judge(2, []) }
    :violent => Facts { ..present, booking: rules.judge(0, ["violent conduct"]) }
    :not_yet_played => Facts { ..absent(competition), qualifies: none }
    :no_lineup => Facts { ..present, appeared: none }
  }
}

// Adds the answer for each way to fill in the games after `events`.
fn try_all(rules: Rules, past: [Facts], events: [Event], next: Competition, edit seen: Set<Bool>) {
  facts = past.get(events.size) else {
    seen.add(replay(rules, events).bars(next))
    return
  }

  var stories: List<(Bool, Booking)> = [(false, Booking {})]
  for yellows in 0..=2 {
    stories.push((true, rules.judge(yellows, [])))
    stories.push((true, rules.judge(yellows, ["violent conduct"])))
  }

  for qualifies in [true, false] {
    for (appeared, booking) in stories {
      if (facts.qualifies else qualifies) != qualifies { continue }
      if (facts.appeared else appeared) != appeared { continue }
      if (facts.booking else booking) != booking { continue }
      event = Event { competition: facts.competition, qualifies, appeared, booking }
      try_all(rules, past, events + [event], next, edit seen)
    }
  }
}

test "a player is listed for checking exactly when the answer could go either way" (
  known: Known,
  gaps: Gaps,
  at: Few,
  games: Few,
  crosses: Bool,
  is_pooled: Bool,
  next: Competition,
) {
  ban = Penalty { games: 1, crosses }
  counted_in: Scope = if is_pooled { :both } else { :league }
  rules = Rules {
    ..sample_rules(),
    warnings: [Threshold { counted_in, at, then_every: 3, ban }],
    red_cards: Map.of_pairs([("violent conduct", Penalty { games, crosses: true })]),
  }

  var past = known.map(((competition, kind)) => facts_of(rules, competition, kind))
  for (competition, place) in gaps {
    past.insert(Int(place) % (past.size + 1), missing(competition))
  }

  var seen = Set<Bool>()
  try_all(rules, past, [], next, edit seen)
  expected: Verdict = if seen.size == 2 {
    :check
  } else if seen.has(true) {
    :sit_out
  } else {
    :clear
  }

  expect decide(rules, past, next) == expected
}
