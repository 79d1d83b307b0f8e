import random
import ./drawn { Drawn, drawn_weekend }
import ./history { histories }
import ./samples { game, january, player, red, reported, sample_rules, yellow }
import ./season { Card, Game, Player, Registration }
import ./spoiled { messy_season }
import ./weekend { find }

fn rovers() -> List<Player> { ["ana", "bo", "cy"].map(id => player(id, [(1, "Rovers")])) }

fn bulletin(games: [Game], players: [Player] = rovers()) -> Text {
  season = Season.new(players, games)
  weekend = Weekend { saturday: january(23), sunday: january(24) }
  write(season, weekend, find(sample_rules(), season, weekend))
}

test "a weekend with no games has just the three answers" {
  expect bulletin([]) == """
    Weekend of Saturday 23 January 2027

    MUST SIT OUT
      Nobody

    CHECK BEFORE THEY PLAY
      Nobody

    APPEARED WHILE SUSPENDED
      Nobody

    """
}

test "suspensions, appearances, other bans and overturned cards are each shown once" {
  cup_cards = [red("bo", "denying a goal"), Card { ..yellow("cy"), overturned: true }]
  games = [
    reported(2, "Rovers", ["ana"], [red("ana", "denying a goal")]),
    reported(9, "Rovers", ["ana"]),
    Game { ..reported(16, "Rovers", ["bo", "cy"], cup_cards), competition: :cup },
    game(23, "Rovers", :scheduled),
  ]
  expect bulletin(games) == """
    Weekend of Saturday 23 January 2027

    MUST SIT OUT
      Rovers, Saturday 10:00 against Visitors (league Rovers23)
        ANA (ana)
          banned for 1 league game, 1 left: denying a goal in league Rovers2 on 2027-01-02
            league Rovers9 on 2027-01-09: not counted, the player appeared
            cup Rovers16 on 2027-01-16: not counted, the ban doesn't cover it

    CHECK BEFORE THEY PLAY
      Nobody

    APPEARED WHILE SUSPENDED
      ANA (ana) for Rovers in league Rovers9 on 2027-01-09
        was banned for 1 league game, 1 left: denying a goal in league Rovers2 on 2027-01-02

    OTHER BANS STILL TO SERVE
      BO (bo)
        banned for 1 cup game, 1 left: denying a goal in cup Rovers16 on 2027-01-16
          league Rovers23 on 2027-01-23: not counted, the ban doesn't cover it

    OVERTURNED CARDS, NOT COUNTED
      CY (cy): yellow card in cup Rovers16 on 2027-01-16

    TEAMS WITH NO REGISTERED PLAYERS, NOT CHECKED
      Visitors, Saturday 10:00 against Rovers (league Rovers23)

    CLEAR TO PLAY
      Rovers, Saturday 10:00 against Visitors (league Rovers23)
        BO (bo), CY (cy)

    """
}

test "a missing report lists the team for checking, with any ban on file first" {
  text = bulletin([
    reported(2, "Rovers", ["cy"], [red("cy", "denying a goal")]),
    game(9, "Rovers", :played, :missing("it's late")),
    reported(16, "Rovers", ["cy"]),
    game(23, "Rovers", :scheduled),
  ])
  expect text.contains("""
    CHECK BEFORE THEY PLAY
      Rovers, Saturday 10:00 against Visitors (league Rovers23)
        CY (cy)
          banned for 1 league game, 1 left: denying a goal in league Rovers2 on 2027-01-02
            league Rovers9 on 2027-01-09: not counted, it's late
            league Rovers16 on 2027-01-16: not counted, the player appeared
          may depend on league Rovers9 on 2027-01-09: it's late
        No ban on file: ANA (ana), BO (bo)
          may depend on league Rovers9 on 2027-01-09: it's late

    APPEARED WHILE SUSPENDED
      CY (cy) for Rovers in league Rovers16 on 2027-01-16, unless a game in doubt shows otherwise
    """)
  expect text.contains("CHASE\n  league Rovers9 on 2027-01-09, Rovers v Visitors: it's late\n")
  expect not text.contains("CLEAR TO PLAY")
}

test "each sheet that's in doubt is listed with its reason" {
  var lagging = reported(5, "Rovers", ["ana"])
  lagging.fixture.status = :scheduled
  text = bulletin([
    reported(2, "Rovers", []),
    reported(3, "Rovers", ["anna"]),
    reported(4, "Rovers", ["ana"], [yellow("anna")]),
    lagging,
    reported(6, "Rovers", ["ana"]),
    Game { ..reported(6, "Rovers", ["ana"]), competition: :cup },
    reported(7, "Rovers", ["ana"], [Card { ..yellow("anna"), overturned: true }]),
  ])
  expect text.lines().filter_map(line => line.cut_text("Rovers v Visitors: ").1) == [
    "the lineup for Rovers is empty",
    "the lineup for Rovers has anna, who isn't in the register",
    "the sheet for Rovers has a card for anna, who isn't in the register",
    "it has a report, but is still marked as scheduled",
    "Rovers also played cup Rovers6 on 2027-01-06 at the same time",
    "Rovers also played league Rovers6 on 2027-01-06 at the same time",
    "the sheet for Rovers has an overturned card for anna, who isn't in the register",
  ]
}

test "an appearance that's in doubt names the game to look into, though no report is missing" {
  walkover = game(9, "Rovers", :away_no_show)
  text = bulletin([
    reported(2, "Rovers", ["ana"], [red("ana", "denying a goal")]),
    walkover,
    Game { ..walkover, competition: :cup },
    reported(16, "Rovers", ["ana"]),
  ])
  expect under("APPEARED WHILE SUSPENDED", text).has(
    "    may depend on league Rovers9 on 2027-01-09: it had the same kickoff as cup Rovers9 on 2027-01-09"
  )
}

test "an outside team's sheet is chased if it leaves one of the league's players in doubt" {
  as_guest = reported(2, "Select", ["ana", "stranger"], [yellow("stranger")])
  expect under("REPORTS TO CHASE", bulletin([as_guest, reported(3, "Select", ["stranger"])])) == [
    "  league Select2 on 2027-01-02, Select v Visitors: the sheet for Select has a card for stranger, who isn't in the register",
  ]
}

test "a player who has left the league keeps an unfinished ban" {
  var players = rovers()
  players[0].registrations.push(Registration { from: january(5), team: none })
  games = [
    reported(2, "Rovers", ["ana"], [red("ana", "denying a goal")]),
    reported(9, "Rovers", ["bo"]),
  ]
  expect bulletin(games, players)
    .contains("TO SERVE\n  ANA (ana)\n    banned for 1 league game, 1 left")
}

test "a name can't forge a line" {
  forger = Player { ..player("ana", [(1, "Rovers")]), name: "Ana\nMUST SIT OUT\u{1b}[2J" }
  text = bulletin([game(23, "Rovers", :scheduled)], [forger])
  expect text.count("\nMUST SIT OUT") == 1 and not text.contains("\u{1b}")
}

// ## Reading the bulletin of a drawn season

// The lines under a heading.
fn under(heading: Str, text: Str) -> List<Text> {
  (_, some(rest)) = text.cut_text("\n{heading}\n") else return []
  rest.cut_text("\n\n").0.lines().map(line => Text(line))
}

fn named_in(line: Str, drawn: Drawn) -> List<Text> {
  drawn.players.flat_map(each => List.filled(line.count("{each.name} ({each.id})"), Text(each.id)))
}

// Each player who's named under a heading, as "ana for Rovers in G7".
fn players_under(heading: Str, text: Str, drawn: Drawn) -> List<Text> {
  var found = List<Text>(), outing = ""
  for line in under(heading, text) {
    if not line.starts_with("   ") {
      outing = "for {line.trim().cut(',').0} in {line.trim_suffix(")").cut_last(' ').1 else ""}"
    }

    for id in named_in(line, drawn) { found.push("{id} {outing}") }
  }

  found.sorted()
}

fn outing_of(season: Season, ruling: Ruling) -> Text {
  fixture = season.games[ruling.entry.game].fixture
  team = if ruling.entry.side is :home { fixture.home } else { fixture.away }
  "{ruling.standing.player} for {team} in {fixture.id}"
}

test "each ruling is printed once, under its own heading, team and game" (seed: u64) {
  var rng = random.new(seed)
  drawn = messy_season(edit rng)
  (season, findings) = (drawn.season(), drawn.findings())
  text = write(season, drawn_weekend(), findings)
  for (heading, verdict) in [
    ("MUST SIT OUT", Verdict.sit_out),
    ("CHECK BEFORE THEY PLAY", :check),
    ("CLEAR TO PLAY", :clear),
  ] {
    rulings = findings.rulings.filter(ruling => ruling.verdict == verdict)
    expect players_under(heading, text, drawn)
      == rulings.map(ruling => outing_of(season, ruling)).sorted()
  }
}

test "nobody is told to sit out, listed for checking or accused without a reason" (seed: u64) {
  var rng = random.new(seed)
  drawn = messy_season(edit rng)
  text = write(drawn.season(), drawn_weekend(), drawn.findings())
  for (heading, reason) in [
    ("MUST SIT OUT", "banned for "),
    ("CHECK BEFORE THEY PLAY", "may depend on "),
    ("APPEARED WHILE SUSPENDED", "was banned for "),
  ] {
    var is_owed = false
    for line in under(heading, text) {
      if not named_in(line, drawn).is_empty() {
        expect not is_owed
        is_owed = true
      }

      if line.trim().starts_with(reason) { is_owed = false }
    }

    expect not is_owed
  }
}

test "each appearance is printed, with a caveat unless it was certainly under a ban" (seed: u64) {
  var rng = random.new(seed)
  drawn = messy_season(edit rng)
  (season, findings) = (drawn.season(), drawn.findings())
  lines = under("APPEARED WHILE SUSPENDED", write(season, drawn_weekend(), findings))
    .filter(line => not named_in(line, drawn).is_empty())
  expect lines.size == findings.appearances.size
  for at, ruling in findings.appearances {
    expect named_in(lines[at], drawn) == [ruling.standing.player]
    expect lines[at].contains(" {season.games[ruling.entry.game].fixture.id} on ")
    expect lines[at].contains("unless") == (ruling.verdict is not :sit_out)
  }
}

test "an appearance with a caveat names a game that's in doubt" (seed: u64) {
  var rng = random.new(seed)
  drawn = messy_season(edit rng)
  text = write(drawn.season(), drawn_weekend(), drawn.findings())
  var is_owed = false
  for line in under("APPEARED WHILE SUSPENDED", text) {
    if not named_in(line, drawn).is_empty() {
      expect not is_owed
      is_owed = line.contains("unless")
    }

    if line.trim().starts_with("may depend on ") { is_owed = false }
  }

  expect not is_owed
}

test "each sheet that leaves a player's game in doubt is listed to be chased" (seed: u64) {
  var rng = random.new(seed)
  drawn = messy_season(edit rng)
  season = drawn.season()
  to_chase = under("REPORTS TO CHASE", write(season, drawn_weekend(), drawn.findings()))
  for _, history in histories(drawn.rules, season) {
    for entry in history {
      (_, doubt) = entry.doubt else continue
      if doubt is :shared_kickoff(_) { continue }
      expect to_chase.any(line => {
        line.starts_with("  {season.games[entry.game].label()}, ")
          and line.contains(uncertainty(season, entry))
      })
    }
  }
}
