import ./rules { Penalty, Scope, Threshold }
import ./samples { sample_rules }

fn absent(competition: Competition = :league) -> Facts {
  Facts { competition, qualifies: true, appeared: false, booking: Booking {} }
}

fn played(yellows: Size = 0, reds: [Text] = []) -> Facts {
  Facts { ..absent(), appeared: true, booking: sample_rules().judge(yellows, reds) }
}

fn missing(competition: Competition = :league) -> Facts {
  Facts {
    competition,
    qualifies: true,
    appeared: none,
    booking: Booking {},
    may_have_more_cards: true,
  }
}

fn for_league(past: [Facts]) -> Verdict { decide(sample_rules(), past, :league) }

test "with every report in, nobody needs checking" {
  expect for_league([]) == :clear
  expect for_league([played(yellows: 2)]) == :sit_out
  expect for_league([played(yellows: 2), absent()]) == :clear
}

test "a missing report could have served a ban" {
  expect for_league([played(yellows: 2), missing()]) == :check
}

test "a ban that a missing report couldn't have finished still stands" {
  expect for_league([played(reds: ["serious foul play"]), missing()]) == :sit_out
  expect for_league([missing(), played(yellows: 2)]) == :sit_out
}

test "a missing report could hold a red card, until enough games have been missed to serve it" {
  expect for_league([missing(:cup), played(), played(), played()]) == :check
  expect for_league([missing(:cup), absent(), absent()]) == :check
  expect for_league([missing(:cup), absent(), absent(), absent()]) == :clear
}

test "a missing report could hold a warning that brings a ban on, or forward" {
  warned = played(yellows: 1)
  expect for_league([missing(), absent(), absent(), absent(), warned]) == :clear
  expect for_league([missing(), absent(), absent(), absent(), warned, warned]) == :check
  expect for_league([missing(), warned, warned, warned]) == :sit_out
  expect for_league([missing(), warned, warned, absent(), warned]) == :check
}

test "a ban is found that takes different cards in two missing reports" {
  // One unseen warning makes the last one the third. With two, the ban came sooner and was served.
  warned = played(yellows: 1)
  past = [missing(), missing()] + List.filled(6, absent()) + [warned, absent(), warned]
  expect for_league(past) == :check
}

test "a whole season of missing reports is decided" {
  season = List.filled_by(60, at => missing(if at % 6 == 0 { :cup } else { :league }))
  expect for_league(season) == :check
  expect for_league(season + [played(yellows: 2)]) == :sit_out
}

test "a whole season of warnings on doubtful sheets is decided" {
  season = List.filled_by(40, at => Facts {
    ..played(yellows: 1),
    competition: if at % 4 == 0 { :cup } else { :league },
    may_have_more_cards: true,
  })

  expect for_league(season) == :sit_out
}

test "a ban that crosses competitions is in doubt if an unseen card could bring a longer that doesn't" {
  var rules = sample_rules()
  past = [Facts { ..played(reds: ["violent conduct"]), may_have_more_cards: true }]
  expect decide(rules, past, :cup) == :sit_out

  rules.red_cards["abuse"] = Penalty { games: 4, crosses: false }
  expect decide(rules, past, :cup) == :check and decide(rules, past, :league) == :sit_out
}

// ## Against trying every way to fill in the reports

type Kind = absent | postponed | clean | warned | sent_off | violent | not_yet_played | no_lineup
type Few = Int where 1 <= it <= 3
type Known = List<(Competition, Kind)> where it.size <= 10
type Gap = no_report | stray_card | stray_beside_yellow | stray_beside_red
type Gaps = List<(Competition, Gap, u8)> where it.size <= 3

fn facts_of(rules: Rules, competition: Competition, kind: Kind) -> Facts {
  present = Facts { ..absent(competition), appeared: true }
  match kind {
    :absent => absent(competition)
    :postponed => Facts { ..absent(competition), qualifies: false }
    :clean => present
    :warned => Facts { ..present, booking: rules.judge(1, []) }
    :sent_off => Facts { ..present, booking: rules.judge(2, []) }
    :violent => Facts { ..present, booking: rules.judge(0, ["violent conduct"]) }
    :not_yet_played => Facts { ..absent(competition), qualifies: none }
    :no_lineup => Facts { ..present, appeared: none }
  }
}

fn facts_in_doubt(rules: Rules, competition: Competition, gap: Gap) -> Facts {
  shown: Kind = match gap {
    :no_report => return missing(competition)
    :stray_card => :clean
    :stray_beside_yellow => :warned
    :stray_beside_red => :violent
  }

  Facts { ..facts_of(rules, competition, shown), may_have_more_cards: true }
}

// Adds the answer for each way to fill in the games after `events`.
fn try_all(rules: Rules, past: [Facts], events: [Event], next: Competition, edit seen: Set<Bool>) {
  facts = past.get(events.size) else {
    seen.add(replay(rules, events).bars(next))
    return
  }

  // The cards that are on file are among those that were shown.
  reds: List<Text> = if facts.booking.dismissal?.offence == "violent conduct" {
    ["violent conduct"]
  } else {
    []
  }

  var stories: List<(Bool, Booking)> = [(false, facts.booking), (true, facts.booking)]
  if facts.may_have_more_cards {
    for yellows in (if facts.booking.is_warned { 1 } else { 0 })..=2 {
      stories.push_unique((true, rules.judge(yellows, reds)))
      stories.push_unique((true, rules.judge(yellows, ["violent conduct"])))
    }
  }

  for qualifies in [true, false] {
    for (appeared, booking) in stories {
      if (facts.qualifies else qualifies) != qualifies { continue }
      if (facts.appeared else appeared) != appeared { continue }
      event = Event { competition: facts.competition, qualifies, appeared, booking }
      try_all(rules, past, events + [event], next, edit seen)
    }
  }
}

test "a player is listed for checking exactly when the answer could go either way" (
  known: Known,
  gaps: Gaps,
  at: Few,
  games: Few,
  crosses: Bool,
  is_pooled: Bool,
  next: Competition,
) {
  ban = Penalty { games: 1, crosses }
  counted_in: Scope = if is_pooled { :both } else { :league }
  rules = Rules {
    ..sample_rules(),
    warnings: [Threshold { counted_in, at, then_every: 3, ban }],
    red_cards: Map.of_pairs([("violent conduct", Penalty { games, crosses: true })]),
  }

  var past = known.map(((competition, kind)) => facts_of(rules, competition, kind))
  for (competition, gap, place) in gaps {
    past.insert(Int(place) % (past.size + 1), facts_in_doubt(rules, competition, gap))
  }

  var seen = Set<Bool>()
  try_all(rules, past, [], next, edit seen)
  expected: Verdict = if seen.size == 2 {
    :check
  } else if seen.has(true) {
    :sit_out
  } else {
    :clear
  }

  expect decide(rules, past, next) == expected
}
