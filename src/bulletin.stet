// Writes the findings out for an organizer to read.
import printf
import zone
import ./doubts { evidence }
import ./reasons { headline, progress, uncertainty }
import ./season { Season, Side }
import ./weekend { Findings, Ruling, Standing, Weekend }

type Line { depth: Size, text: Text }

pub fn write(season: Season, weekend: Weekend, findings: Findings) -> Text {
  title = zone.format("Weekend of Saturday %-d %B %Y", weekend.saturday.start_of_day())
  sit_out = findings.rulings.filter(ruling => ruling.verdict is :sit_out)
  to_check = findings.rulings.filter(ruling => ruling.verdict is :check)
  clear = findings.rulings.filter(ruling => ruling.verdict is :clear)
  [
    "{title}\n",
    section("MUST SIT OUT", by_team(season, sit_out, team => suspended(season, team)), "Nobody"),
    section(
      "CHECK BEFORE THEY PLAY",
      by_team(season, to_check, team => in_doubt(season, team)),
      "Nobody",
    ),
    section("APPEARED WHILE SUSPENDED", appearances(season, findings), "Nobody"),
    section("OTHER BANS STILL TO SERVE", other_bans(season, findings)),
    section("OVERTURNED CARDS, NOT COUNTED", overturned_cards(season)),
    section("REPORTS TO CHASE", reports_to_chase(season)),
    section("TEAMS WITH NO REGISTERED PLAYERS, NOT CHECKED", unchecked_teams(season, weekend)),
    section("CLEAR TO PLAY", by_team(season, clear, team => [
      Line { depth: 1, text: names(season, team) },
    ])),
  ].join("")
}

// A section with no lines is left out, unless there's something to say in their place.
fn section(heading: Str, lines: [Line], if_empty: Str? = none) -> Text {
  if lines.is_empty() {
    return if if_empty is some(words) { "\n{heading}\n  {words}\n" } else { "" }
  }

  var text = "\n{heading}\n"
  for line in lines {
    // Names and ids come from the servers, and mustn't be able to forge a line.
    text.add("{"  ".repeat(line.depth + 1)}{printf.replace_control_chars(line.text)}\n")
  }

  text
}

// Gives each team's rulings for a game a heading, above what `describe` says of them.
fn by_team(season: Season, rulings: [Ruling], describe: fn([Ruling]) -> List<Line>) -> List<Line> {
  var lines = List<Line>()
  for team in rulings.chunks_by(ruling => (ruling.entry.game, ruling.entry.side)) {
    lines.push(Line {
      depth: 0,
      text: team_heading(season, team[0].entry.game, team[0].entry.side),
    })

    lines.append(describe(team))
  }

  lines
}

fn team_heading(season: Season, at: Size, side: Side) -> Text {
  game = season.games[at]
  fixture = game.fixture
  opponent = if side is :home { fixture.away } else { fixture.home }
  when = zone.format("%A %H:%M", fixture.kickoff.date.at(fixture.kickoff.time))
  "{fixture.team(side)}, {when} against {opponent} ({game.competition} {fixture.id})"
}

fn name(season: Season, id: Str) -> Text { "{season.players[id].name} ({id})" }

fn names(season: Season, rulings: [Ruling]) -> Text {
  rulings.map(ruling => name(season, ruling.standing.player)).join(", ")
}

// The positions in the ledger of the bans that cover the ruling's game.
fn bans_in_force(ruling: Ruling) -> List<Size> {
  var positions = List<Size>()
  for at, ban in ruling.standing.ledger.bans {
    if ban.bars(ruling.entry.facts.competition) { positions.push(at) }
  }

  positions
}

fn ban_story(season: Season, standing: Standing, position: Size, depth: Size) -> List<Line> {
  ban = standing.ledger.bans[position]
  [Line { depth, text: headline(season, standing, ban) }]
    + progress(season, standing, ban).map(text => Line { depth: depth + 1, text })
}

fn player_story(season: Season, ruling: Ruling) -> List<Line> {
  [Line { depth: 1, text: name(season, ruling.standing.player) }]
    + bans_in_force(ruling).flat_map(position => ban_story(season, ruling.standing, position, 2))
}

fn suspended(season: Season, team: [Ruling]) -> List<Line> {
  team.flat_map(ruling => player_story(season, ruling))
}

// Players with a ban on file come first. The others are grouped by the reports that they wait for.
fn in_doubt(season: Season, team: [Ruling]) -> List<Line> {
  var lines = List<Line>(), waiting = Map<List<Text>, List<Text>>()
  for ruling in team {
    if bans_in_force(ruling).is_empty() {
      reports = open_questions(season, ruling, has_ban: false)
      waiting.get_or_insert(reports, []).push(name(season, ruling.standing.player))
    } else {
      lines.append(player_story(season, ruling))
      for text in open_questions(season, ruling, has_ban: true) {
        lines.push(Line { depth: 2, text })
      }
    }
  }

  for reports, players in waiting {
    lines.push(Line { depth: 1, text: "No ban on file: {players.join(", ")}" })
    for text in reports { lines.push(Line { depth: 2, text }) }
  }

  lines
}

// A game that's still to be played can only shorten a ban, so it matters only if there is one.
fn open_questions(season: Season, ruling: Ruling, has_ban: Bool) -> List<Text> {
  ruling.standing.past
    .filter(entry => entry.doubt is not none or (has_ban and not entry.facts.is_certain()))
    .map(entry => "may depend on {season.games[entry.game].label()}: {uncertainty(season, entry)}")
}

fn appearances(season: Season, findings: Findings) -> List<Line> {
  var lines = List<Line>()
  for ruling in findings.appearances {
    game = season.games[ruling.entry.game]
    who = "{name(season, ruling.standing.player)} for {game.fixture.team(ruling.entry.side)}"
    caveat = if ruling.verdict is :check {
      ", unless a report to chase shows otherwise"
    } else {
      ""
    }

    lines.push(Line { depth: 0, text: "{who} in {game.label()}{caveat}" })
    for position in bans_in_force(ruling) {
      ban = ruling.standing.ledger.bans[position]
      lines.push(Line { depth: 1, text: "was {headline(season, ruling.standing, ban)}" })
    }
  }

  lines
}

// The unfinished bans that no ruling for this weekend has shown.
fn other_bans(season: Season, findings: Findings) -> List<Line> {
  shown = Set.of(findings.rulings.flat_map(ruling => {
    bans_in_force(ruling).map(position => (ruling.standing.player, position))
  }))

  var lines = List<Line>()
  for standing in findings.banned {
    var story = List<Line>()
    for position, ban in standing.ledger.bans {
      if ban.games_left() > 0 and not shown.has((standing.player, position)) {
        story.append(ban_story(season, standing, position, 1))
      }
    }

    if story.is_empty() { continue }
    lines.push(Line { depth: 0, text: name(season, standing.player) })
    lines.append(story)
  }

  lines
}

fn overturned_cards(season: Season) -> List<Line> {
  var lines = List<Line>()
  for at, game in season.games {
    for side in Side.all {
      sheet = evidence(season, at, side).sheet else continue
      for card in sheet.cards {
        if not card.overturned or not season.players.has(card.player) { continue }
        text = "{name(season, card.player)}: {card.color} card in {game.label()}"
        lines.push(Line { depth: 0, text })
      }
    }
  }

  lines
}

fn reports_to_chase(season: Season) -> List<Line> {
  var lines = List<Line>()
  for at, game in season.games {
    var problems = List<Text>()
    for side in Side.all {
      team = game.fixture.team(side)
      if season.knows_team(team) and evidence(season, at, side).doubt is some(doubt) {
        problems.push_unique(doubt.describe(team))
      }
    }

    if problems.is_empty() { continue }
    teams = "{game.fixture.home} v {game.fixture.away}"
    lines.push(Line { depth: 0, text: "{game.label()}, {teams}: {problems.join("; ")}" })
  }

  lines
}

// Without this, a team that the cup spells differently would look as if it had nobody suspended.
fn unchecked_teams(season: Season, weekend: Weekend) -> List<Line> {
  var lines = List<Line>()
  for at, game in season.games {
    for side in Side.all {
      if weekend.has(game.fixture) and season.roster(game.fixture, side).is_empty() {
        lines.push(Line { depth: 0, text: team_heading(season, at, side) })
      }
    }
  }

  lines
}
