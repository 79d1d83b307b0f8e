// What the servers say: the register of players, the fixtures, and their match reports.
import json { Json }
import time { Date }
import zone { LocalTime }
import ./rules { Competition, Rules }

pub type Id = Text where not it.is_blank(), "can't be blank"

// From this date the player belongs to this team, or to none.
pub data Registration { from: Date, team: Id? }
pub data Player is Json { id: Id, name: Text, registrations: List<Registration> }

// Of two registrations with the same date, the one that's listed later wins.
pub fn Player.team_on(self, date: Date) -> Text? {
  begun = @registrations.filter(registration => registration.from <= date)
  (try begun.sorted_by(registration => registration.from).last()).team
}

pub type Color = yellow | red

pub data Card { player: Id, color: Color, offence: Text?, overturned: Bool = false }
  where color is :yellow or offence is not none, "a red card needs an offence"

// One team's half of a match report.
pub data Sheet { lineup: List<Id>, cards: List<Card> }
pub data Report is Json { home: Sheet?, away: Sheet? }

pub fn Sheet.names(self) -> List<Id> { @lineup + @cards.map(card => card.player) }

pub fn Sheet.has(self, id: Str) -> Bool {
  @lineup.any(name => name == id) or @cards.any(card => card.player == id)
}

pub fn Sheet.shows_sent_off(self, id: Str) -> Bool {
  standing = @cards.filter(card => card.player == id and not card.overturned)
  standing.size >= 2 or standing.any(card => card.color is :red)
}

pub type Side = home | away

pub fn Report.sheet(self, side: Side) -> read Sheet? {
  match side {
    :home => @home
    :away => @away
  }
}

pub type Status =
  | scheduled
  | played
  | abandoned
  | postponed
  | cancelled
  | home_no_show
  | away_no_show

// The kickoff is in the league's local time.
pub data Fixture is Json { id: Id, kickoff: LocalTime, home: Id, away: Id, status: Status }

pub fn Fixture.team(self, side: Side) -> Str {
  match side {
    :home => @home
    :away => @away
  }
}

pub fn Fixture.start(self) -> (Date, time.TimeOfDay) { (@kickoff.date, @kickoff.time) }

// A fixture that's still marked as scheduled after its kickoff may well have been played.
pub fn Fixture.is_report_due(self, now: LocalTime) -> Bool {
  @status is :played | :abandoned or (@status is :scheduled and @start() < (now.date, now.time))
}

// Whether the game can serve a ban for this side's players, or none if that isn't settled yet.
pub fn qualifies(rules: Rules, status: Status, side: Side) -> Bool? {
  // A game that wasn't played serves nothing, unless the other team failed to come.
  claim if status is :postponed | :cancelled { result == false }
  claim if (status, side) is (:home_no_show, :home) | (:away_no_show, :away) { result == false }

  match status {
    :scheduled => none
    :played => true
    :abandoned => rules.abandoned_games_serve
    :postponed | :cancelled => false
    :home_no_show => rules.walkovers_serve and side is :away
    :away_no_show => rules.walkovers_serve and side is :home
  }
}

pub type Filing = not_due | filed(Report) | missing(reason: Text)

pub data Game { competition: Competition, fixture: Fixture, filing: Filing }

pub fn Game.label(self) -> Text { "{@competition} {@fixture.id} on {@fixture.kickoff.date}" }

// One side's sheet as it was filed, whether or not it can be trusted.
pub fn Game.sheet(self, side: Side) -> read Sheet? {
  :filed(report) = @filing else return none
  report.sheet(side)
}

pub type Season {
  pub readonly players: Map<Text, Player>,  // by id
  pub readonly games: List<Game>,           // in order of kickoff
  ever_registered: Map<Text, Set<Text>>,    // each team's players, past and present
}

pub fn Season.new(players: [Player], games: [Game]) -> Season {
  var ever_registered = Map<Text, Set<Text>>()
  for player in players.sorted_by(player => (player.name[..], player.id[..])) {
    for registration in player.registrations {
      team = registration.team else continue
      ever_registered.get_or_insert(team, Set()).add(player.id)
    }
  }

  Season {
    players: Map.of(players, player => (Text(player.id), player)),
    games: games.sorted_by(
      game => (game.fixture.start(), Int(game.competition), game.fixture.id[..])
    ),
    ever_registered,
  }
}

// False for a team from outside the league, such as a guest in the cup.
pub fn Season.knows_team(self, team: Str) -> Bool { @ever_registered.has(team) }

// The ids of the players who belong to one side of a game on its day, in order of name.
pub fn Season.roster(self, fixture: Fixture, side: Side) -> List<Text> {
  team = fixture.team(side)
  ids = @ever_registered.get(team) else return []
  ids.keys().filter(id => @players[id].team_on(fixture.kickoff.date) == team)
}
