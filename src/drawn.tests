// Draws whole seasons at random. They have few teams and players, and short bans, so that
// transfers, guests, shared kickoffs and served bans often meet in one season.
import random { Rng }
import zone { LocalTime }
import ./rules { Competition, Penalty, Rules, Scope, Threshold }
import ./samples { january, morning_of }
import ./season {
  Card, Color, Filing, Fixture, Game, Id, Player, Registration, Report, Season, Sheet, Status,
}
import ./weekend { Findings, Weekend, find }

pub data Drawn { rules: Rules, players: List<Player>, games: List<Game> }

pub fn drawn_weekend() -> Weekend { Weekend { saturday: january(9), sunday: january(10) } }

pub fn Drawn.season(self) -> Season { Season.new(@players, @games) }
pub fn Drawn.findings(self) -> Findings { find(@rules, @season(), drawn_weekend()) }

const teams: List<Text> = ["Rovers", "United", "City", "Town"]
const offences: List<Text> = ["foul play", "violence"]

pub fn pick<T: Copy>(edit rng: Rng, choices: [T]) -> T {
  rng.choice(choices) else panic("there's something to choose")
}

// Every report is in and can be trusted, no team has two games at once, and only the games of
// Sunday afternoon are still to be played. Nothing is listed in order.
pub fn sound_season(edit rng: Rng) -> Drawn {
  var players = ["ana", "bo", "cy", "di"].map(id => draw_player(edit rng, id))
  var games = List<Game>()
  for day in 2..=10 {
    for hour in [10, 14] {
      var kickoff = morning_of(day)
      kickoff.time.hour = hour
      for pair in rng.sample(teams, 2 * rng.below(3)).chunks(2) {
        id = Id("G{games.size}")
        status = if (day, hour) == (10, 14) { Status.scheduled } else { draw_status(edit rng) }
        fixture = Fixture { id, kickoff, home: Id(pair[0]), away: Id(pair[1]), status }
        filing = draw_filing(edit rng, players, fixture)
        games.push(Game { competition: pick(edit rng, Competition.all), fixture, filing })
      }
    }
  }

  players.push(Player { id: "sub", name: "Sub", registrations: [] })
  rng.shuffle(edit players)
  rng.shuffle(edit games)
  Drawn { rules: draw_rules(edit rng), players, games }
}

fn draw_rules(edit rng: Rng) -> Rules {
  warnings = List.filled_by(rng.below(3), _ => Threshold {
    counted_in: pick(edit rng, Scope.all),
    at: 1 + rng.below(2),
    then_every: if rng.chance(0.5) { 1 + rng.below(2) } else { none },
    ban: draw_penalty(edit rng),
  })

  Rules {
    warnings,
    two_yellows: draw_penalty(edit rng),
    red_cards: Map.of(offences, offence => (offence, draw_penalty(edit rng))),
    abandoned_games_serve: rng.chance(0.5),
    walkovers_serve: rng.chance(0.7),
  }
}

fn draw_penalty(edit rng: Rng) -> Penalty {
  Penalty { games: if rng.chance(0.7) { 1 } else { 2 }, crosses: rng.chance(0.5) }
}

// Players may share a name, move twice in a day, or leave.
fn draw_player(edit rng: Rng, id: Str) -> Player {
  var registrations = List.filled_by(rng.below(3), _ => Registration {
    from: january(1 + rng.below(10)),
    team: if rng.chance(0.85) { Id(pick(edit rng, teams)) } else { none },
  })

  registrations.push(Registration { from: january(1), team: Id(pick(edit rng, teams)) })
  rng.shuffle(edit registrations)
  Player { id: Id(id), name: if rng.chance(0.5) { "Lee" } else { "Kim" }, registrations }
}

fn draw_status(edit rng: Rng) -> Status {
  if rng.chance(0.6) { return :played }
  pick(edit rng, Status.all.filter(status => status is not :scheduled | :played))
}

fn draw_filing(edit rng: Rng, players: [Player], fixture: Fixture) -> Filing {
  if fixture.status is not :played | :abandoned { return :not_due }
  home = draw_sheet(edit rng, players, fixture.home, fixture.kickoff)
  away = draw_sheet(edit rng, players, fixture.away, fixture.kickoff)
  :filed(Report { home, away })
}

// Sub keeps the lineup from being empty. A player with a card is sometimes left off the lineup.
fn draw_sheet(edit rng: Rng, players: [Player], team: Str, kickoff: LocalTime) -> Sheet {
  var sheet = Sheet { lineup: ["sub"], cards: [] }
  for player in players {
    if not rng.chance(if player.team_on(kickoff.date) == team { 0.45 } else { 0.04 }) { continue }
    if rng.chance(0.9) { sheet.lineup.push(player.id) }
    while rng.chance(0.5) { sheet.cards.push(draw_card(edit rng, player.id)) }
  }

  rng.shuffle(edit sheet.cards)
  sheet
}

fn draw_card(edit rng: Rng, player: Id) -> Card {
  color = if rng.chance(0.65) { Color.yellow } else { Color.red }
  offence: Text? = if color is :red { pick(edit rng, offences) } else { none }
  Card { player, color, offence, overturned: rng.chance(0.2) }
}
