import ./samples { game, player, red, reported, sample_rules, yellow }
import ./season { Id, Player, Report, Sheet, Status }
import ./verdict { Verdict, decide }

// Ana is the player under test. Bo and Cy fill the lineups of Rovers and United.
fn history_of(ana: Player, games: [Game]) -> List<Entry> {
  players = [ana, player("bo", [(1, "Rovers")]), player("cy", [(1, "United")])]
  histories(sample_rules(), Season.new(players, games)).get("ana") else []
}

fn after(games: [Game], moves: [(Int, Str)] = [(1, "Rovers")]) -> Verdict {
  past = history_of(player("ana", moves), games).map(entry => entry.facts)
  decide(sample_rules(), past, :league)
}

fn sent_off(day: Int) -> Game {
  reported(day, "Rovers", ["ana"], [red("ana", "denying a goal")])
}

test "a postponed or cancelled game serves nothing, and nor does the team's own no-show" {
  status = each<Status>(:postponed, :cancelled, :home_no_show)
  expect after([sent_off(2), game(9, "Rovers", status)]) == :sit_out
  expect after([sent_off(2), game(9, "Rovers", :away_no_show)]) == :clear
}

test "a ban follows a player to a new team, and only that team's games then serve it" {
  moves = [(1, "Rovers"), (5, "United")]
  expect after([sent_off(2), reported(9, "Rovers", ["bo"])], moves) == :sit_out
  expect after([sent_off(2), reported(4, "United", ["cy"])], moves) == :sit_out
  expect after([sent_off(2), reported(4, "Rovers", ["bo"])], moves) == :clear
  expect after([sent_off(2), reported(5, "United", ["cy"])], moves) == :clear
}

test "warnings follow a player to a new team" {
  games = [(2, "Rovers"), (3, "Rovers"), (9, "United")].map(((day, team)) => {
    reported(day, team, ["ana"], [yellow("ana")])
  })

  expect after(games, [(1, "Rovers"), (5, "United")]) == :sit_out
}

test "a card counts when the player was a guest of another team" {
  expect after([reported(2, "United", ["ana"], [red("ana", "denying a goal")])]) == :sit_out
}

test "playing for another team at the same time isn't staying out" {
  expect after([sent_off(2), reported(9, "Rovers", ["bo"]), reported(9, "United", ["ana"])])
    == :sit_out
}

test "a card shows that a player was there, even if the lineup doesn't" {
  card = Card { ..yellow("ana"), overturned: each(false, true) }
  expect after([sent_off(2), reported(9, "Rovers", ["bo"], [card])]) == :sit_out
}

test "an overturned red card leaves no ban, even for an offence that the rules don't list" {
  card = Card { ..red("ana", each("violent conduct", "biting")), overturned: true }
  expect after([reported(2, "Rovers", ["ana"], [card])]) == :clear
}

test "overturning one of two yellows leaves a warning" {
  cards = [Card { ..yellow("ana"), overturned: true }, yellow("ana")]
  history = history_of(player("ana", [(1, "Rovers")]), [reported(2, "Rovers", ["ana"], cards)])
  expect history[0].facts.booking == Booking { is_warned: true }
}

test "a game that was missed for an overturned card isn't credit against a later ban" {
  card = Card { ..red("ana", "denying a goal"), overturned: true }
  expect after([
    reported(2, "Rovers", ["ana"], [card]),
    reported(9, "Rovers", ["bo"]),
    sent_off(16),
  ]) == :sit_out
}

test "a sheet that's in doubt doesn't show that a player stayed out" {
  doubtful = each(
    game(9, "Rovers", :played, :missing("late")),
    reported(9, "Rovers", []),
    reported(9, "Rovers", ["anna"]),
  )
  expect after([sent_off(2), doubtful]) == :check
}

test "an overturned card under a mistyped id may show that a suspended player was there" {
  stray = reported(9, "Rovers", ["bo"], [Card { ..yellow("anna"), overturned: true }])
  expect after([sent_off(2), stray]) == :check
  expect after([stray]) == :clear
}

test "an unregistered id puts a player with no ban in doubt only if it has a card" {
  expect after([reported(2, "Rovers", ["ana", "anna"])]) == :clear
  expect after([reported(2, "Rovers", ["ana"], [red("anna", "denying a goal")])]) == :check
}

test "a red card on a doubtful sheet still stands" {
  cards = [red("ana", "denying a goal"), yellow("anna")]
  expect after([reported(2, "Rovers", each([], ["ana"]), cards)]) == :sit_out
}

test "a stray card beside a player's dismissal could be their third warning" {
  warned = [2, 3].map(day => reported(day, "Rovers", ["ana"], [yellow("ana")]))
  stray = reported(4, "Rovers", ["ana"], [yellow("anna"), red("ana", "denying a goal")])
  expect after(warned + [stray, reported(5, "Rovers", ["bo"])]) == :check
}

test "a sheet with no lineup, or with a stray card, may not show all of a player's cards" {
  doubtful =
    each(reported(2, "Rovers", []), reported(2, "Rovers", ["ana"], [yellow("ana"), yellow("anna")]))
  expect after([doubtful]) == :check
}

test "another team's missing report puts nobody in doubt" {
  expect after([game(2, "United", :played, :missing("late"))]) == :clear
}

test "an offence that the rules don't list is refused" {
  expect after([reported(2, "Rovers", ["ana"], [red("ana", "biting")])]) fails UnruledCard {
    offence: "biting",
    game: "league Rovers2 on 2027-01-02",
  }
}

test "a report is set aside if the team's other game at that time has one, or is missing one" {
  twin = Game { ..sent_off(2), competition: :cup }
  expect after([sent_off(2), each(twin, Game { ..twin, filing: :missing("late") })]) == :check
}

test "a game isn't certain to serve if the player may have been in another at that time" {
  walkover = game(9, "Rovers", :away_no_show)
  (day, expected) = each<(Int, Verdict)>((9, :check), (8, :clear))
  unseen = Game { ..game(day, "Rovers", :played, :missing("late")), competition: :cup }
  in_cup =
    [10, 11, 12].map(later => Game { ..reported(later, "Rovers", ["bo"]), competition: :cup })
  expect after([sent_off(2), walkover, unseen] + in_cup) == expected
}

test "a walkover that both servers list doesn't serve twice" {
  walkover = game(9, "Rovers", :away_no_show)
  games = [
    reported(2, "Rovers", ["ana"], [red("ana", "violent conduct")]),
    reported(3, "Rovers", ["bo"]),
    walkover,
  ]
  expect after(games + [Game { ..walkover, competition: :cup }]) == :check
}

test "a game still serves if another at that time was called off" {
  gave_way = Game { ..game(9, "Rovers", :postponed), competition: :cup }
  expect after([sent_off(2), reported(9, "Rovers", ["bo"]), gave_way]) == :clear
}

test "a guest on a sheet that's set aside isn't cleared" {
  as_guest = reported(2, "United", ["ana"], [red("ana", "denying a goal")])
  expect after([as_guest, Game { ..as_guest, competition: :cup }]) == :check
}

// A game on the 2nd between Ana's Rovers and these visitors.
fn against(away: Str, home_sheet: Sheet?, away_sheet: Sheet?) -> Game {
  var derby = game(2, "Rovers", :played, :filed(Report { home: home_sheet, away: away_sheet }))
  derby.fixture.away = away
  derby
}

test "a doubt about the other team's sheet applies to a player who's on it" {
  own = Sheet { lineup: ["bo"], cards: [] }
  (name, expected) = each<(Id, Verdict)>(("ana", :check), ("cy", :clear))
  theirs = Sheet { lineup: [name], cards: [red("anna", "denying a goal")] }
  expect after([against("United", own, theirs)]) == expected

  history = history_of(player("ana", [(1, "Rovers")]), [against("United", own, theirs)])
  if expected is :check {
    expect history[0].doubt == (:away, :unregistered_card("anna"))
  }
}

test "a red card on the other team's sheet doesn't say what a missing or doubtful sheet holds" {
  own = each<Sheet?>(none, Sheet { lineup: ["ana"], cards: [red("anna", "violent conduct")] })
  theirs = Sheet { lineup: ["cy"], cards: [red("ana", "denying a goal")] }
  expect after([against("United", own, theirs), reported(9, "Rovers", ["bo"])]) == :check
}

test "a team that's listed as playing itself needs both sheets" {
  sheet = Sheet { lineup: ["bo"], cards: [] }
  expect after([each(against("Rovers", none, sheet), against("Rovers", sheet, none))]) == :check
}
