// Values that several modules' tests share.
import json
import time { Date }
import zone { LocalTime }
import ./rules { Rules }
import ./season { Card, Filing, Fixture, Game, Id, Player, Registration, Report, Sheet, Status }

pub const rules_json: [u8] = embed "../demo/rules.json"

pub fn sample_rules() -> Rules {
  json.decode_strict<Rules>(rules_json) catch e { panic("the demo's rules are valid: {e}") }
}

// A day in January 2027, whose Saturdays are the 2nd, 9th, 16th, 23rd and 30th.
pub fn january(day: Int) -> Date { Date.of(2027, 1, day) else panic("January has that day") }

pub fn morning_of(day: Int) -> LocalTime {
  LocalTime { date: january(day), time: time.TimeOfDay { hour: 10, minute: 0, second: 0, ms: 0 } }
}

// Each move is the day of January on which the player joined a team.
pub fn player(id: Str, moves: [(Int, Str)]) -> Player {
  registrations = moves.map(((day, team)) => Registration { from: january(day), team: Id(team) })
  Player { id: Id(id), name: id.upper_ascii(), registrations }
}

// A league game of the home team's, against a team from outside.
pub fn game(day: Int, home: Str, status: Status, filing: Filing = :not_due) -> Game {
  id = Id("{home}{day}")
  fixture = Fixture { id, kickoff: morning_of(day), home: Id(home), away: "Visitors", status }
  Game { competition: :league, fixture, filing }
}

pub fn yellow(id: Str) -> Card { Card { player: Id(id), color: :yellow, offence: none } }
pub fn red(id: Str, offence: Str) -> Card { Card { player: Id(id), color: :red, offence } }

// A played game whose report has just the home team's sheet.
pub fn reported(day: Int, home: Str, lineup: [Str], cards: [Card] = []) -> Game {
  sheet = Sheet { lineup: lineup.map(id => Id(id)), cards: copy cards }
  game(day, home, :played, :filed(Report { home: sheet, away: none }))
}
