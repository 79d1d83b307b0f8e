import ./samples { rules_json, sample_rules }

fn games_for(rules: Rules, league: Int, cup: Int, competition: Competition) -> Int {
  rules.threshold_reached(Warnings { league, cup }, competition)?.ban.games else 0
}

test "a threshold is reached once, unless it repeats" {
  rules = sample_rules()
  expect [1, 2, 3, 4, 5, 6, 7, 8, 9].map(count => games_for(rules, count, 0, :league))
    == [0, 0, 1, 0, 2, 0, 2, 0, 2]
}

test "a warning reaches only the thresholds that count its competition" {
  expect games_for(sample_rules(), 3, 1, :cup) == 0
  expect games_for(sample_rules(), 1, 2, :league) == 0
  expect games_for(sample_rules(), 1, 2, :cup) == 1
}

test "warnings can be counted together, and the gravest threshold wins" {
  var rules = sample_rules()
  rules.warnings.push(Threshold {
    counted_in: :both,
    at: 4,
    then_every: none,
    ban: Penalty { games: 4, crosses: true },
  })

  expect games_for(rules, 3, 1, each(Competition.all)) == 4
  expect games_for(rules, 3, 0, :league) == 1
}

test "one yellow is a warning, and two are a dismissal" {
  rules = sample_rules()
  expect rules.judge(0, []) == Booking {}
  expect rules.judge(1, []) == Booking { is_warned: true }
  expect rules.judge(2, []) == Booking { dismissal: rules.for_two_yellows() }
}

test "a yellow before a straight red still accumulates" {
  booking = sample_rules().judge(1, ["serious foul play"])
  expect booking.is_warned and booking.dismissal?.penalty == Penalty { games: 2, crosses: false }
}

test "only the gravest dismissal counts" {
  booking = sample_rules().judge(2, ["denying a goal", "violent conduct", "serious foul play"])
  expect booking.dismissal?.offence == "violent conduct"
}

test "an offence that the rules don't list isn't guessed at" {
  expect sample_rules().judge(0, ["biting"]) fails UnknownOffence { offence: "biting" }
}

test "rules with a ban of no games, or a misspelled field, are refused" {
  (right, wrong) = each((`"games": 3`, `"games": 0`), ("then_every", "than_every"))
  expect json.decode_strict<Rules>(rules_json.replace(right, wrong)) fails json.Error { .. }
}
