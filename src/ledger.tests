import ./samples { sample_rules }

fn absent(competition: Competition) -> Event {
  Event { competition, qualifies: true, appeared: false, booking: Booking {} }
}

fn played(competition: Competition, yellows: Size = 0, reds: [Text] = []) -> Event {
  Event { ..absent(competition), appeared: true, booking: sample_rules().judge(yellows, reds) }
}

fn replayed(events: [Event]) -> Ledger { replay(sample_rules(), events) }

test "the third warning bans a player from the next league game" {
  warned = played(:league, yellows: 1)
  expect not replayed([warned, warned]).bars(:league)

  ledger = replayed([warned, warned, warned])
  expect ledger.bans
    == [Ban { cause: :warnings(3, :league), shown_in: 2, scope: :league, games: 1 }]
  expect ledger.bars(:league) and not ledger.bars(:cup)
  expect not replayed([warned, warned, warned, absent(:league)]).bars(:league)
}

test "a game serves nothing if it doesn't qualify, the player appeared, or the ban doesn't cover it" {
  next = each(Event { ..absent(:league), qualifies: false }, played(:league), absent(:cup))
  expect replayed([played(:league, yellows: 2), next]).bans[0].games_left() == 1
}

test "a game that was missed before the card serves nothing" {
  expect replayed([absent(:league), played(:league, yellows: 2)]).bars(:league)
}

test "a ban that crosses competitions applies in both, and both serve it" {
  ledger = replayed([played(:cup, reds: ["violent conduct"]), absent(:league), absent(:cup)])
  expect ledger.bans[0].served_by == [1, 2] and ledger.bars(:league) and ledger.bars(:cup)
}

test "two bans from one game are served one after the other" {
  warned = played(:league, yellows: 1)
  both = played(:league, yellows: 1, reds: ["denying a goal"])
  ledger = replayed([warned, warned, both, absent(:league)])
  expect ledger.bans.map(ban => ban.games_left()) == [0, 1]
}

test "a ban in one competition is served before an older one that crosses" {
  ledger = replayed([
    played(:cup, reds: ["violent conduct"]),
    played(:league, yellows: 2),
    absent(:league),
  ])
  expect ledger.bans.map(ban => ban.games_left()) == [3, 0]
}
