// Finds the team sheets that are missing, or that can't be taken at their word.
import ./season { Game, Season, Sheet, Side }

pub type Doubt =
  | no_report(reason: Text)
  | no_sheet
  | no_lineup
  | unregistered_in_lineup(id: Text)  // This could be a suspended player's id, mistyped.
  | unregistered_card(id: Text)
  | unregistered_overturned_card(id: Text)  // It costs nothing, but shows that someone was there.
  | double_booked(other_game: Text)         // This could be one game, listed twice.
  | not_marked_played
  | shared_kickoff(other_game: Text)  // This is about one player's games, and never about a sheet.

// Whether the doubt leaves it open that a player who isn't named appeared.
pub fn Doubt.hides_appearances(self) -> Bool { self is not :not_marked_played }

// Whether the doubt leaves it open that a player got cards other than those on the sheet.
pub fn Doubt.hides_cards(self) -> Bool {
  self is not :not_marked_played | :unregistered_in_lineup(_) | :unregistered_overturned_card(_)
}

pub fn Doubt.describe(self, team: Str) -> Text {
  match self {
    :no_report(reason) => reason
    :no_sheet => "the report has no sheet for {team}"
    :no_lineup => "the lineup for {team} is empty"
    :unregistered_in_lineup(id) => "the lineup for {team} has {id}, who isn't in the register"
    :unregistered_card(id) => "the sheet for {team} has a card for {id}, who isn't in the register"
    :unregistered_overturned_card(id) =>
      "the sheet for {team} has an overturned card for {id}, who isn't in the register"
    :double_booked(other) => "{team} also played {other} at the same time"
    :not_marked_played => "it has a report, but is still marked as scheduled"
    :shared_kickoff(other) => "it had the same kickoff as {other}"
  }
}

// What there is to go on for one side of a game.
pub data Evidence { sheet: Sheet? = none, doubt: Doubt? = none }

pub fn Evidence.hides_appearances(self) -> Bool { @doubt?.hides_appearances() else false }
pub fn Evidence.hides_cards(self) -> Bool { @doubt?.hides_cards() else false }

// Whether the team has another game at this one's kickoff, for which a report is due.
pub spec fn is_double_booked(season: Season, at: Int, team: Str) -> Bool {
  this = season.games.get(at) else return false
  any other, game in season.games {
    other != at
      and game.fixture.kickoff == this.fixture.kickoff
      and (game.fixture.home == team or game.fixture.away == team)
      and game.filing is not :not_due
  }
}

// One side's sheet, unless it's missing or counts as missing.
pub spec fn usable_sheet(season: Season, at: Int, side: Side) -> Sheet? {
  game = try season.games.get(at)
  :filed(report) = game.filing else return none
  if is_double_booked(season, at, game.fixture.team(side)) { return none }
  if side is :home { report.home } else { report.away }
}

// Whether every card that one side got in a game is on file, under its player's id.
pub spec fn shows_all_cards(season: Season, at: Int, side: Side) -> Bool {
  game = season.games.get(at) else return false
  if game.filing is :not_due { return true }
  sheet = usable_sheet(season, at, side) else return false
  has_all_cards(season, sheet)
}

spec fn has_all_cards(season: Season, sheet: Sheet) -> Bool {
  sheet.lineup.size > 0
    and every card in sheet.cards { card.overturned or season.players.has(card.player) }
}

// Whether everyone who appeared for one side is on file too.
pub spec fn shows_all_players(season: Season, at: Int, side: Side) -> Bool {
  if not shows_all_cards(season, at, side) { return false }
  sheet = usable_sheet(season, at, side) else return true
  has_all_players(season, sheet)
}

spec fn has_all_players(season: Season, sheet: Sheet) -> Bool {
  sheet.lineup.size > 0
    and every id in sheet.lineup { season.players.has(id) }
    and every card in sheet.cards { season.players.has(card.player) }
}

// Whether this has the side's sheet, and is in doubt just where the sheet falls short.
pub spec fn is_evidence(season: Season, at: Int, side: Side, found: Evidence) -> Bool {
  found.sheet == usable_sheet(season, at, side)
    and found.hides_appearances() == not shows_all_players(season, at, side)
    and (found.doubt is some(doubt) and doubt.hides_cards())
      == not shows_all_cards(season, at, side)
}

// `at` is the game's position in the season.
pub fn evidence(season: Season, at: Size, side: Side) -> Evidence {
  claim is_evidence(season, at, side, result)

  game = season.games[at]
  report = match game.filing {
    :not_due => return Evidence {}
    :missing(reason) => return Evidence { doubt: :no_report(reason) }
    :filed(filed) => filed
  }

  team = game.fixture.team(side)
  if simultaneous_game(season, at, team) is some(other) {
    return Evidence { doubt: :double_booked(other.label()) }
  }

  sheet = report.sheet(side) else return Evidence { doubt: :no_sheet }
  Evidence { sheet, doubt: doubt_about(season, game, sheet) }
}

fn doubt_about(season: Season, game: Game, sheet: Sheet) -> Doubt? {
  claim (result is some(doubt) and doubt.hides_cards()) == not has_all_cards(season, sheet)
  claim (result is some(doubt) and doubt.hides_appearances()) == not has_all_players(season, sheet)

  if sheet.lineup.is_empty() { return :no_lineup }
  for card in sheet.cards {
    if not card.overturned and not season.players.has(card.player) {
      return :unregistered_card(card.player)
    }
  }

  for id in sheet.lineup {
    if not season.players.has(id) { return :unregistered_in_lineup(id) }
  }

  for card in sheet.cards {
    if not season.players.has(card.player) { return :unregistered_overturned_card(card.player) }
  }

  if game.fixture.status is :scheduled { :not_marked_played } else { none }
}

// Another game that has the team playing at the same time as this one. Its report may be missing,
// or else losing it would make this one's look trustworthy.
fn simultaneous_game(season: Season, at: Size, team: Str) -> Game? {
  claim (result is not none) == is_double_booked(season, at, team)

  start = season.games[at].fixture.start()
  first = season.games.partition_point(game => game.fixture.start() < start)
  for other in first..season.games.size {
    game = season.games[other]
    if game.fixture.start() != start { break }
    has_team = game.fixture.home == team or game.fixture.away == team
    if other != at and has_team and game.filing is not :not_due { return game }
  }

  none
}
