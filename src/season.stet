// What the servers say: the register of players, the fixtures, and their match reports.
import json { Json }
import time { Date }
import zone { LocalTime }
import ./rules { Competition, Rules }

pub type Id = Text where not it.is_blank(), "can't be blank"

// From this date the player belongs to this team, or to none.
pub data Registration { from: Date, team: Id? }
pub data Player is Json { id: Id, name: Text, registrations: List<Registration> }

// Whether this registration has begun, and no other has replaced it.
spec fn is_in_force(registrations: [Registration], at: Int, date: Date) -> Bool {
  this = registrations.get(at) else return false
  this.from <= date and every position, other in registrations {
    if other.from <= date {
      other.from < this.from or (other.from == this.from and position <= at)
    }
  }
}

// Of two registrations with the same date, the one that's listed later wins.
pub fn Player.team_on(self, date: Date) -> Text? {
  claim every at, registration in @registrations {
    if is_in_force(@registrations, at, date) { result == registration.team }
  }

  claim if result is some(team) {
    any registration in @registrations { registration.from <= date and registration.team == team }
  }

  begun = @registrations.filter(registration => registration.from <= date)
  (try begun.sorted_by(registration => registration.from).last()).team
}

pub type Color = yellow | red

pub data Card { player: Id, color: Color, offence: Text?, overturned: Bool = false }
  where color is :yellow or offence is not none, "a red card needs an offence"

// One team's half of a match report.
pub data Sheet { lineup: List<Id>, cards: List<Card> }
pub data Report is Json { home: Sheet?, away: Sheet? }

pub fn Sheet.names(self) -> List<Id> { @lineup + @cards.map(card => card.player) }

pub fn Sheet.has(self, id: Str) -> Bool {
  @lineup.any(name => name == id) or @cards.any(card => card.player == id)
}

pub type Side = home | away

pub fn Report.sheet(self, side: Side) -> read Sheet? {
  match side {
    :home => @home
    :away => @away
  }
}

pub type Status =
  | scheduled
  | played
  | abandoned
  | postponed
  | cancelled
  | home_no_show
  | away_no_show

// The kickoff is in the league's local time.
pub data Fixture is Json { id: Id, kickoff: LocalTime, home: Id, away: Id, status: Status }

pub fn Fixture.team(self, side: Side) -> Str {
  match side {
    :home => @home
    :away => @away
  }
}

pub fn Fixture.start(self) -> (Date, time.TimeOfDay) { (@kickoff.date, @kickoff.time) }

// A fixture that's still marked as scheduled after its kickoff may well have been played.
pub fn Fixture.is_report_due(self, now: LocalTime) -> Bool {
  claim if @status is :played | :abandoned { result }
  claim if @status is :postponed | :cancelled | :home_no_show | :away_no_show { not result }
  claim if @status is :scheduled {
    result == (@kickoff.date < now.date or (@kickoff.date == now.date and @kickoff.time < now.time))
  }

  @status is :played | :abandoned or (@status is :scheduled and @start() < (now.date, now.time))
}

// Whether the game can serve a ban for this side's players, or none if that isn't settled yet.
pub fn qualifies(rules: Rules, status: Status, side: Side) -> Bool? {
  // A game that wasn't played serves nothing, unless the other team failed to come.
  claim if status is :postponed | :cancelled { result == false }
  claim if (status, side) is (:home_no_show, :home) | (:away_no_show, :away) { result == false }

  // A finished game always qualifies, and the rules decide the rest.
  claim if status is :played { result == true }
  claim if status is :abandoned { result == rules.abandoned_games_serve }
  claim if (status, side) is (:home_no_show, :away) | (:away_no_show, :home) {
    result == rules.walkovers_serve
  }

  claim (result is none) == (status is :scheduled)

  match status {
    :scheduled => none
    :played => true
    :abandoned => rules.abandoned_games_serve
    :postponed | :cancelled => false
    :home_no_show => rules.walkovers_serve and side is :away
    :away_no_show => rules.walkovers_serve and side is :home
  }
}

pub type Filing = not_due | filed(Report) | missing(reason: Text)

pub data Game { competition: Competition, fixture: Fixture, filing: Filing }

pub fn Game.label(self) -> Text { "{@competition} {@fixture.id} on {@fixture.kickoff.date}" }

// One side's sheet as it was filed, whether or not it can be trusted.
pub fn Game.sheet(self, side: Side) -> read Sheet? {
  :filed(report) = @filing else return none
  report.sheet(side)
}

pub type Season {
  pub readonly players: Map<Text, Player>,  // by id
  pub readonly games: List<Game>,           // in order of kickoff
  ever_registered: Map<Text, Set<Text>>,    // each team's players, past and present
}
  claim every earlier in 0..@games.size {
    every later in earlier..@games.size {
      @games[earlier].fixture.start() <= @games[later].fixture.start()
    }
  }
  claim every id, player in @players { is_listed(@ever_registered, id, player.registrations) }
  claim every _, ids in @ever_registered {
    every id in ids { @players.has(id) }
  }

spec fn is_listed(by_team: Map<Text, Set<Text>>, id: Str, registrations: [Registration]) -> Bool {
  every registration in registrations {
    if registration.team is some(team) { by_team.get(team) is some(ids) and ids.has(id) }
  }
}

pub fn Season.new(players: [Player], games: [Game]) -> Season {
  claim is_permutation(result.games, games)
  claim every player in players { result.players.has(player.id) }
  claim every id, player in result.players { player.id == id and players.has(player) }

  var ever_registered = Map<Text, Set<Text>>()
  by_name = players.sorted_by(player => (player.name[..], player.id[..]))
  for at, player in by_name {
    invariant every _, ids in ever_registered {
      every id in ids {
        any each in players { each.id == id }
      }
    }

    invariant every done in by_name[..at] {
      is_listed(ever_registered, done.id, done.registrations)
    }

    for position, registration in player.registrations {
      invariant every _, ids in ever_registered {
        every id in ids {
          any each in players { each.id == id }
        }
      }

      invariant every done in by_name[..at] {
        is_listed(ever_registered, done.id, done.registrations)
      }

      invariant is_listed(ever_registered, player.id, player.registrations[..position])

      team = registration.team else continue
      ever_registered.get_or_insert(team, Set()).add(player.id)
    }
  }

  Season {
    players: Map.of(players, player => (Text(player.id), player)),
    games: games.sorted_by(
      game => (game.fixture.start(), Int(game.competition), game.fixture.id[..])
    ),
    ever_registered,
  }
}

// False for a team from outside the league, such as a guest in the cup.
pub fn Season.knows_team(self, team: Str) -> Bool { @ever_registered.has(team) }

// Whether a registered player belongs to one side of a game on its day.
pub spec fn Season.is_member(self, id: Str, fixture: Fixture, side: Side) -> Bool {
  @players.get(id) is some(player) and player.team_on(fixture.kickoff.date) == fixture.team(side)
}

// The ids of the players who belong to one side of a game on its day, in order of name.
pub fn Season.roster(self, fixture: Fixture, side: Side) -> List<Text> {
  claim every id: Text { result.has(id) == @is_member(id, fixture, side) }

  team = fixture.team(side)
  prove every id: Text {
    if @is_member(id, fixture, side) { @ever_registered.get(team) is some(ids) and ids.has(id) }
  }

  ids = @ever_registered.get(team) else return []
  ids.keys().filter(id => @players[id].team_on(fixture.kickoff.date) == team)
}
