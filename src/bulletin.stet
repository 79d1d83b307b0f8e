// Writes the findings out for an organizer to read.
import printf
import zone
import ./doubts { evidence }
import ./reasons { headline, progress, uncertainty }
import ./season { Season, Side }
import ./verdict { Verdict }
import ./weekend { Findings, Ruling, Standing, Weekend }

// The names of `players`, who are given by id, are printed after the text.
type Line { depth: Size, text: Text = "", players: List<Text> = [] }

// What's said of one team's players for one game.
type Block { game: Size, side: Side, lines: List<Line> }

pub fn write(season: Season, weekend: Weekend, findings: Findings) -> Text {
  // Each verdict is printed under its own heading.
  claim result.contains(
    answer(season, "MUST SIT OUT", blocks(season, findings.rulings, :sit_out), "Nobody")
  )
  claim result.contains(
    answer(season, "CHECK BEFORE THEY PLAY", blocks(season, findings.rulings, :check), "Nobody")
  )
  claim result.ends_with(answer(season, "CLEAR TO PLAY", blocks(season, findings.rulings, :clear)))

  title = zone.format("Weekend of Saturday %-d %B %Y", weekend.saturday.start_of_day())
  [
    "{title}\n",
    answer(season, "MUST SIT OUT", blocks(season, findings.rulings, :sit_out), "Nobody"),
    answer(season, "CHECK BEFORE THEY PLAY", blocks(season, findings.rulings, :check), "Nobody"),
    section(season, "APPEARED WHILE SUSPENDED", appearances(season, findings), "Nobody"),
    section(season, "OTHER BANS STILL TO SERVE", other_bans(season, findings)),
    section(season, "OVERTURNED CARDS, NOT COUNTED", overturned_cards(season)),
    section(season, "REPORTS TO CHASE", reports_to_chase(season)),
    section(
      season,
      "TEAMS WITH NO REGISTERED PLAYERS, NOT CHECKED",
      unchecked_teams(season, weekend),
    ),
    answer(season, "CLEAR TO PLAY", blocks(season, findings.rulings, :clear)),
  ].join("")
}

// A section with no lines is left out, unless there's something to say in their place.
fn section(season: Season, heading: Str, lines: [Line], if_empty: Str? = none) -> Text {
  if lines.is_empty() {
    return if if_empty is some(words) { "\n{heading}\n  {words}\n" } else { "" }
  }

  var text = "\n{heading}\n"
  for line in lines {
    words = line.text + line.players.map(id => name(season, id)).join(", ")

    // Names and ids come from the servers, and mustn't be able to forge a line.
    text.add("{"  ".repeat(line.depth + 1)}{printf.replace_control_chars(words)}\n")
  }

  text
}

// A section that gives each team a heading of its own.
fn answer(season: Season, heading: Str, teams: [Block], if_empty: Str? = none) -> Text {
  lines = teams.flat_map(team => {
    [Line { depth: 0, text: team_heading(season, team.game, team.side) }] + team.lines
  })

  section(season, heading, lines, if_empty)
}

// What's said of the rulings that have this verdict, team by team.
fn blocks(season: Season, rulings: [Ruling], verdict: Verdict) -> List<Block> {
  // Everyone who has this verdict is named under their team and game, and nobody else is.
  claim every ruling in rulings {
    if ruling.verdict == verdict {
      any block in result {
        is_about(block, ruling) and names(block.lines, ruling.standing.player)
      }
    }
  }

  claim every block in result {
    every id: Text {
      if names(block.lines, id) {
        any ruling in rulings {
          ruling.verdict == verdict and is_about(block, ruling) and ruling.standing.player == id
        }
      }
    }
  }

  chosen = rulings.filter(ruling => ruling.verdict == verdict)
  teams = chosen.chunks_by(ruling => (ruling.entry.game, ruling.entry.side))
  prove every ruling in chosen {
    any team in teams { team.has(ruling) }
  }

  prove every team in teams {
    every ruling in team {
      ruling.entry.game == team[0].entry.game and ruling.entry.side == team[0].entry.side
    }
  }

  teams.map(team => block_for(season, team, verdict))
}

fn block_for(season: Season, team: [Ruling], verdict: Verdict) -> Block {
  claim team.first() is some(first) and is_about(result, first)
  claim names_just(result.lines, team)

  lines = match verdict {
    :sit_out => suspended(season, team)
    :check => in_doubt(season, team)
    :clear => [Line { depth: 1, players: team.map(ruling => ruling.standing.player) }]
  }

  Block { game: team[0].entry.game, side: team[0].entry.side, lines }
}

fn team_heading(season: Season, at: Size, side: Side) -> Text {
  game = season.games[at]
  fixture = game.fixture
  opponent = if side is :home { fixture.away } else { fixture.home }
  when = zone.format("%A %H:%M", fixture.kickoff.date.at(fixture.kickoff.time))
  "{fixture.team(side)}, {when} against {opponent} ({game.competition} {fixture.id})"
}

fn name(season: Season, id: Str) -> Text { "{season.players[id].name} ({id})" }

// The positions in the ledger of the bans that cover the ruling's game.
fn bans_in_force(ruling: Ruling) -> List<Size> {
  var positions = List<Size>()
  for at, ban in ruling.standing.ledger.bans {
    if ban.bars(ruling.entry.facts.competition) { positions.push(at) }
  }

  positions
}

fn ban_story(season: Season, standing: Standing, position: Size, depth: Size) -> List<Line> {
  claim every line in result { line.players.is_empty() }

  ban = standing.ledger.bans[position]
  [Line { depth, text: headline(season, standing, ban) }]
    + progress(season, standing, ban).map(text => Line { depth: depth + 1, text })
}

fn player_story(season: Season, ruling: Ruling) -> List<Line> {
  claim every id: Text { names(result, id) == (id == ruling.standing.player) }

  [Line { depth: 1, players: [ruling.standing.player] }]
    + bans_in_force(ruling).flat_map(position => ban_story(season, ruling.standing, position, 2))
}

fn suspended(season: Season, team: [Ruling]) -> List<Line> {
  claim names_just(result, team)

  team.flat_map(ruling => player_story(season, ruling))
}

// Players with a ban on file come first. The others are grouped by the reports that they wait for.
fn in_doubt(season: Season, team: [Ruling]) -> List<Line> {
  claim names_just(result, team)

  var lines = List<Line>(), waiting = Map<List<Text>, List<Text>>()
  for at, ruling in team {
    invariant every id: Text {
      (names(lines, id) or any _, players in waiting { players.has(id) })
        == any done in team[..at] { done.standing.player == id }
    }

    if bans_in_force(ruling).is_empty() {
      reports = open_questions(season, ruling, has_ban: false)
      waiting.get_or_insert(reports, []).push(ruling.standing.player)
    } else {
      lines.append(player_story(season, ruling))
      lines.append(notes(open_questions(season, ruling, has_ban: true)))
    }
  }

  for reports, players in waiting {
    invariant every id: Text {
      (names(lines, id) or any key, others in waiting { _rest.has(key) and others.has(id) })
        == any each in team { each.standing.player == id }
    }

    lines.push(Line { depth: 1, text: "No ban on file: ", players })
    lines.append(notes(reports))
  }

  lines
}

fn notes(texts: [Text]) -> List<Line> {
  claim every line in result { line.players.is_empty() }

  texts.map(text => Line { depth: 2, text })
}

// A game that's still to be played can only shorten a ban, so it matters only if there is one.
fn open_questions(season: Season, ruling: Ruling, has_ban: Bool) -> List<Text> {
  ruling.standing.past
    .filter(entry => entry.doubt is not none or (has_ban and not entry.facts.is_certain()))
    .map(entry => "may depend on {season.games[entry.game].label()}: {uncertainty(season, entry)}")
}

fn appearances(season: Season, findings: Findings) -> List<Line> {
  var lines = List<Line>()
  for ruling in findings.appearances {
    game = season.games[ruling.entry.game]
    who = "{name(season, ruling.standing.player)} for {game.fixture.team(ruling.entry.side)}"
    is_certain = ruling.verdict is :sit_out
    caveat = if is_certain { "" } else { ", unless a game in doubt shows otherwise" }
    lines.push(Line { depth: 0, text: "{who} in {game.label()}{caveat}" })
    for position in bans_in_force(ruling) {
      ban = ruling.standing.ledger.bans[position]
      lines.push(Line { depth: 1, text: "was {headline(season, ruling.standing, ban)}" })
    }

    if is_certain { continue }
    for text in open_questions(season, ruling, has_ban: true) {
      lines.push(Line { depth: 1, text })
    }
  }

  lines
}

// The unfinished bans that no ruling for this weekend has shown.
fn other_bans(season: Season, findings: Findings) -> List<Line> {
  shown = Set.of(findings.rulings.flat_map(ruling => {
    bans_in_force(ruling).map(position => (ruling.standing.player, position))
  }))

  var lines = List<Line>()
  for standing in findings.banned {
    var story = List<Line>()
    for position, ban in standing.ledger.bans {
      if ban.games_left() > 0 and not shown.has((standing.player, position)) {
        story.append(ban_story(season, standing, position, 1))
      }
    }

    if story.is_empty() { continue }
    lines.push(Line { depth: 0, text: name(season, standing.player) })
    lines.append(story)
  }

  lines
}

fn overturned_cards(season: Season) -> List<Line> {
  var lines = List<Line>()
  for at, game in season.games {
    for side in Side.all {
      sheet = evidence(season, at, side).sheet else continue
      for card in sheet.cards {
        if not card.overturned or not season.players.has(card.player) { continue }
        text = "{name(season, card.player)}: {card.color} card in {game.label()}"
        lines.push(Line { depth: 0, text })
      }
    }
  }

  lines
}

// An outside team's sheet matters only if it names one of the league's players.
fn reports_to_chase(season: Season) -> List<Line> {
  var lines = List<Line>()
  for at, game in season.games {
    var problems = List<Text>()
    for side in Side.all {
      team = game.fixture.team(side)
      has_guest = game.sheet(side)?.names().any(id => season.players.has(id)) else false
      if (season.knows_team(team) or has_guest)
          and evidence(season, at, side).doubt is some(doubt) {
        problems.push_unique(doubt.describe(team))
      }
    }

    if problems.is_empty() { continue }
    teams = "{game.fixture.home} v {game.fixture.away}"
    lines.push(Line { depth: 0, text: "{game.label()}, {teams}: {problems.join("; ")}" })
  }

  lines
}

// Without this, a team that the cup spells differently would look as if it had nobody suspended.
fn unchecked_teams(season: Season, weekend: Weekend) -> List<Line> {
  var lines = List<Line>()
  for at, game in season.games {
    for side in Side.all {
      if weekend.has(game.fixture) and season.roster(game.fixture, side).is_empty() {
        lines.push(Line { depth: 0, text: team_heading(season, at, side) })
      }
    }
  }

  lines
}

// ## Terms for the claims

spec fn is_about(block: Block, ruling: Ruling) -> Bool {
  block.game == ruling.entry.game and block.side == ruling.entry.side
}

spec fn names(lines: [Line], id: Text) -> Bool {
  any line in lines { line.players.has(id) }
}

// Whether the lines name the players of these rulings, and no others.
spec fn names_just(lines: [Line], rulings: [Ruling]) -> Bool {
  every id: Text {
    names(lines, id) == any ruling in rulings { ruling.standing.player == id }
  }
}
