import ./samples { game, january, morning_of, player, sample_rules }

test "a player belongs to the team of the latest registration, in whatever order they're listed" {
  var ana = player("ana", [(16, "United"), (2, "Rovers")])
  ana.registrations.push(Registration { from: january(30), team: none })
  expect [1, 2, 15, 16, 30].map(day => ana.team_on(january(day)) else "none")
    == ["none", "Rovers", "Rovers", "United", "none"]
}

test "of two registrations on one day, the one listed later wins" {
  expect player("ana", [(2, "Rovers"), (2, "United")]).team_on(january(2)) == "United"
}

test "games are put in order, and each has the roster of its day" {
  season = Season.new(
    [player("bo", [(1, "Rovers")]), player("ana", [(1, "Rovers"), (5, "United")])],
    [game(9, "Rovers", :played), game(2, "Rovers", :played)],
  )
  expect season.games.map(each => season.roster(each.fixture, :home).join(" ")) == ["ana bo", "bo"]
  expect season.roster(season.games[0].fixture, :away).is_empty()
}

test "a report is due for a game that was played, or should have been" {
  due_by =
    Status.all.filter(status => game(2, "Rovers", status).fixture.is_report_due(morning_of(3)))
  expect due_by == [:scheduled, :played, :abandoned]
  expect not game(9, "Rovers", :scheduled).fixture.is_report_due(morning_of(3))
}

test "on the day of a scheduled game, its report is due once it has kicked off" {
  (hour, is_due) = each((9, false), (11, true))
  var now = morning_of(9)
  now.time.hour = hour
  expect game(9, "Rovers", :scheduled).fixture.is_report_due(now) == is_due
}

test "the rules say whether abandoned games and walkovers serve" {
  (abandoned_games_serve, walkovers_serve) = each((true, false), (false, true))
  rules = Rules { ..sample_rules(), abandoned_games_serve, walkovers_serve }
  expect qualifies(rules, :abandoned, :home) == abandoned_games_serve
  expect qualifies(rules, :away_no_show, :home) == walkovers_serve
  expect qualifies(rules, :home_no_show, :away) == walkovers_serve
}

test "a fixture's kickoff is a local time" {
  listed = `{"id": "Rovers2", "kickoff": "2027-01-02T10:00", "home": "Rovers", "away": "Visitors", "status": "played"}`
  expect json.decode<Fixture>(listed) == game(2, "Rovers", :played).fixture
}

test "a sheet that leaves out its cards, or a red card's offence, isn't read as harmless" {
  sheet =
    each(`{"lineup": ["ana"]}`, `{"lineup": ["ana"], "cards": [{"player": "ana", "color": "red"}]}`)
  expect json.decode<Report>(`{"home": ` + sheet + `}`) fails json.Error { .. }
}
