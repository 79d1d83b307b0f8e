import ./samples { game, january, player, red, reported, sample_rules, yellow }
import ./season { Game }
import ./weekend { Weekend, find }

// The story of Ana's newest ban.
fn story(games: [Game]) -> List<Text> {
  season = Season.new([player("ana", [(1, "Rovers")]), player("bo", [(1, "Rovers")])], games)
  weekend = Weekend { saturday: january(30), sunday: january(31) }
  standing = find(sample_rules(), season, weekend).banned[0]
  ban = standing.ledger.bans.last() else panic("Ana is banned")
  [headline(season, standing, ban)] + progress(season, standing, ban)
}

test "each game since the card says whether it served, or why not" {
  games = [
    reported(2, "Rovers", ["ana"], [red("ana", "serious foul play")]),
    reported(3, "Rovers", ["bo"]),
    reported(4, "Rovers", ["ana"]),
    Game { ..reported(5, "Rovers", ["bo"]), competition: :cup },
    game(6, "Rovers", :postponed),
    game(7, "Rovers", :cancelled),
    game(8, "Rovers", :abandoned, :missing("no report has been filed")),
    game(9, "Rovers", :home_no_show),
    game(10, "Rovers", :played, :missing("no report has been filed")),
    reported(11, "Rovers", ["bo"]),
    reported(11, "United", ["ana"]),
    game(12, "Rovers", :scheduled),
  ]
  expect story(games).join("\n") == """
    banned for 2 league games, 1 left: serious foul play in league Rovers2 on 2027-01-02
    league Rovers3 on 2027-01-03: served
    league Rovers4 on 2027-01-04: not counted, the player appeared
    cup Rovers5 on 2027-01-05: not counted, the ban doesn't cover it
    league Rovers6 on 2027-01-06: not counted, it was postponed
    league Rovers7 on 2027-01-07: not counted, it was cancelled
    league Rovers8 on 2027-01-08: not counted, it was abandoned
    league Rovers9 on 2027-01-09: not counted, the home team didn't come
    league Rovers10 on 2027-01-10: not counted, no report has been filed
    league Rovers11 on 2027-01-11: not counted, the player appeared for another team
    league United11 on 2027-01-11: not counted, the player appeared
    league Rovers12 on 2027-01-12: not counted, it hasn't been played yet
    """
}

test "a ban for warnings names their games, and a game that served another ban says so" {
  warned = [2, 3, 4, 5].map(day => reported(day, "Rovers", ["ana"], [yellow("ana")]))
  var games = [Game { ..warned[0], competition: :cup }] + warned[1..]
  expect story(games)[0]
    == "banned for 1 league game, 1 left: 3 warnings (league Rovers3 on 2027-01-03, "
      + "league Rovers4 on 2027-01-04, league Rovers5 on 2027-01-05)"

  games.push(reported(6, "Rovers", ["ana"], [red("ana", "violent conduct")]))
  games.push(reported(7, "Rovers", ["bo"]))
  expect story(games) == [
    "banned for 3 league or cup games, 3 left: violent conduct in league Rovers6 on 2027-01-06",
    "league Rovers7 on 2027-01-07: not counted, it served another ban",
  ]
}

test "a walkover that's listed twice says why it isn't counted" {
  walkover = game(9, "Rovers", :away_no_show)
  sent_off = reported(2, "Rovers", ["ana"], [red("ana", "violent conduct")])
  expect story([sent_off, walkover, Game { ..walkover, competition: :cup }])[1..] == [
    "league Rovers9 on 2027-01-09: not counted, it had the same kickoff as cup Rovers9 on 2027-01-09",
    "cup Rovers9 on 2027-01-09: not counted, it had the same kickoff as league Rovers9 on 2027-01-09",
  ]
}

test "another team's game, whose sheet names the player but is set aside, isn't counted" {
  sent_off = reported(2, "Rovers", ["ana"], [red("ana", "denying a goal")])
  as_guest = reported(9, "United", ["ana"])
  expect story([sent_off, as_guest, Game { ..as_guest, competition: :cup }])[1]
    == "league United9 on 2027-01-09: not counted, it was another team's game"
}
