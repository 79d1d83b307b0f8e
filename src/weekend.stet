// Puts the questions that an organizer has about the coming weekend to each player's history.
import time { Date }
import ./history { Entry, histories }
import ./ledger { Ledger, replay }
import ./rules { Rules }
import ./season { Fixture, Season }
import ./verdict { Verdict, decide }

pub data Weekend { saturday: Date, sunday: Date }

// The weekend that's under way, or else the next one. It's none at the ends of the calendar.
pub fn Weekend.coming(today: Date) -> Weekend? {
  saturday = try today.plus_days(6 - today.weekday())
  Weekend { saturday, sunday: try saturday.plus_days(1) }
}

// Where a player stands after some games.
pub data Standing {
  player: Text,  // an id
  past: List<Entry>,
  ledger: Ledger,  // as far as the reports go
}

// Whether a player could play in a game, given all of the games before it.
pub data Ruling { entry: Entry, standing: Standing, verdict: Verdict }

pub data Findings {
  // One for each player of each team, for each of its games this weekend.
  rulings: List<Ruling> = [],

  // The games in which a player appeared under a ban that's on file. The verdict is `check` if a
  // missing report could show that the ban was already served.
  appearances: List<Ruling> = [],

  // The players who still have a ban to serve, whether or not it keeps them out this weekend.
  banned: List<Standing> = [],
}

// Each list is in order of game, and then of name.
pub fn find(rules: Rules, season: Season, weekend: Weekend) -> Findings {
  var findings = Findings {}
  for player, history in histories(rules, season) {
    final = standing(rules, player, history)
    for at, entry in history {
      if is_weekend_game(season, weekend, entry) {
        findings.rulings.push(rule_on(rules, standing(rules, player, history[..at]), entry))
      }

      if entry.facts.appeared == true and final.ledger.was_barred_from(at) {
        findings.appearances.push(rule_on(rules, standing(rules, player, history[..at]), entry))
      }
    }

    if final.ledger.bans.any(ban => ban.games_left() > 0) { findings.banned.push(final) }
  }

  findings.rulings.sort_by(ruling => ruling.order(season))
  findings.appearances.sort_by(ruling => ruling.order(season))
  findings.banned.sort_by(each => season.players[each.player].name)
  findings
}

fn is_weekend_game(season: Season, weekend: Weekend, entry: Entry) -> Bool {
  fixture = season.games[entry.game].fixture
  entry.is_own_team and weekend.has(fixture)
}

// Whether the fixture falls on this weekend, and hasn't been called off.
pub fn Weekend.has(self, fixture: Fixture) -> Bool {
  @saturday <= fixture.kickoff.date <= @sunday
    and fixture.status is :scheduled | :played | :abandoned
}

fn standing(rules: Rules, player: Str, past: [Entry]) -> Standing {
  Standing {
    player,
    past: copy past,
    ledger: replay(rules, past.map(entry => entry.facts.on_file())),
  }
}

fn rule_on(rules: Rules, take before: Standing, entry: Entry) -> Ruling {
  verdict = decide(rules, before.past.map(each => each.facts), entry.facts.competition)
  Ruling { entry, standing: before, verdict }
}

fn Ruling.order(self, season: Season) -> (Int, Int, Text) {
  (@entry.game, Int(@entry.side), season.players[@standing.player].name)
}
