// Puts the questions that an organizer has about the coming weekend to each player's history.
import time { Date }
import ./history { Entry, has_unruled_card, histories, is_faithful, is_history_of, is_placed }
import ./ledger { Ledger, replay }
import ./rules { Competition, Rules }
import ./season { Fixture, Season }
import ./tally { Tally, tally_after }
import ./verdict { Verdict, decide }

pub data Weekend { saturday: Date, sunday: Date }

// The weekend that's under way, or else the next one. It's none at the ends of the calendar.
pub fn Weekend.coming(today: Date) -> Weekend? {
  saturday = try today.plus_days(6 - today.weekday())
  Weekend { saturday, sunday: try saturday.plus_days(1) }
}

// Where a player stands after some games.
pub data Standing {
  player: Text,  // an id
  past: List<Entry>,
  ledger: Ledger,  // as far as the reports go
}

// Whether a player could play in a game, given all of the games before it.
pub data Ruling { entry: Entry, standing: Standing, verdict: Verdict }

pub data Findings {
  // One for each player of each team, for each of its games this weekend.
  rulings: List<Ruling> = [],

  // The games in which a player appeared under a ban that's on file. The verdict is `check` if a
  // missing report could show that the ban was already served.
  appearances: List<Ruling> = [],

  // The players who still have a ban to serve, whether or not it keeps them out this weekend.
  banned: List<Standing> = [],
}

// Each list is in order of game, and then of name.
pub fn find(rules: Rules, season: Season, weekend: Weekend) -> Findings {
  // Only a red card whose offence isn't in the rules stops it.
  claim if fails {
    any at in 0..season.games.size { has_unruled_card(rules, season, at) }
  }

  // Each player of a weekend team gets one ruling for each of its games, and nobody else gets any.
  claim if succeeds {
    every id: Text {
      every game in 0..season.games.size {
        count_for(result.rulings, id, game)
          == if needs_ruling(season, weekend, id, game) { 1 } else { 0 }
      }
    }
  }

  // A ruling is decided from just those of the player's games that kicked off earlier.
  claim if succeeds and histories(rules, season) returns by_player {
    every ruling in result.rulings { is_founded(rules, season, by_player, ruling) }
      and every ruling in result.appearances { is_founded(rules, season, by_player, ruling) }
  }

  // An appearance is listed just if a ban on file covered it, and no unfinished ban is left out.
  claim if succeeds and histories(rules, season) returns by_player {
    every id, history in by_player {
      lists_offences(rules, season, result.appearances, id, history)
        and lists_debt(rules, result.banned, id, history)
    }
  }

  var findings = Findings {}
  by_player = histories(rules, season)
  for player, history in by_player {
    invariant every id: Text {
      every game in 0..season.games.size {
        count_for(findings.rulings, id, game)
          == if not _rest.has(id) and needs_ruling(season, weekend, id, game) { 1 } else { 0 }
      }
    }

    invariant every ruling in findings.rulings { is_founded(rules, season, by_player, ruling) }
    invariant every ruling in findings.appearances {
      is_founded(rules, season, by_player, ruling) and not _rest.has(ruling.standing.player)
    }

    invariant every each in findings.banned { not _rest.has(each.player) }
    invariant every id, games in by_player {
      _rest.has(id)
        or (lists_offences(rules, season, findings.appearances, id, games)
          and lists_debt(rules, findings.banned, id, games))
    }

    findings.rulings.append(weekend_rulings(rules, season, weekend, player, history))
    findings.appearances.append(appearances_under_ban(rules, season, player, history))
    final = standing(rules, player, history)
    if final.ledger.bans.any(ban => ban.games_left() > 0) { findings.banned.push(final) }
  }

  findings.rulings.sort_by(ruling => ruling.order(season))
  findings.appearances.sort_by(ruling => ruling.order(season))
  findings.banned.sort_by(each => season.players[each.player].name)
  findings
}

fn weekend_rulings(
  rules: Rules,
  season: Season,
  weekend: Weekend,
  player: Str,
  history: [Entry],
) -> List<Ruling> {
  proved require is_history_of(rules, season, player, history)
  claim every ruling in result { is_from(rules, season, player, history, ruling) }
  claim every id: Text {
    every game in 0..season.games.size {
      count_for(result, id, game)
        == if id == player and needs_ruling(season, weekend, id, game) { 1 } else { 0 }
    }
  }

  prove every entry in history {
    is_faithful(rules, season, player, entry)
      and is_placed(season, season.games[entry.game], player, entry.side, entry.is_own_team)
  }

  var rulings = List<Ruling>()
  for at, entry in history {
    invariant every id: Text {
      every game in 0..season.games.size {
        count_for(rulings, id, game)
          == if id == player
              and needs_ruling(season, weekend, id, game)
              and any done in history[..at] { done.game == game } {
                1
              } else {
                0
              }
      }
    }

    if is_weekend_game(season, weekend, entry) {
      rulings.push(rule_on(rules, season, player, history, entry))
    }
  }

  rulings
}

fn appearances_under_ban(
  rules: Rules,
  season: Season,
  player: Str,
  history: [Entry],
) -> List<Ruling> {
  claim every ruling in result { is_from(rules, season, player, history, ruling) }
  claim lists_offences(rules, season, result, player, history)

  var rulings = List<Ruling>()
  for entry in history {
    if entry.facts.appeared != true { continue }
    before = standing(rules, player, games_before(season, history, entry))
    if before.ledger.bars(entry.facts.competition) {
      rulings.push(rule_on(rules, season, player, history, entry))
    }
  }

  rulings
}

fn is_weekend_game(season: Season, weekend: Weekend, entry: Entry) -> Bool {
  fixture = season.games[entry.game].fixture
  entry.is_own_team and weekend.has(fixture)
}

// Whether the fixture falls on this weekend, and hasn't been called off.
pub fn Weekend.has(self, fixture: Fixture) -> Bool {
  @saturday <= fixture.kickoff.date <= @sunday
    and fixture.status is :scheduled | :played | :abandoned
}

fn standing(rules: Rules, player: Str, past: [Entry]) -> Standing {
  claim result.player == player and result.past == past
  claim if tally_on_file(rules, past) is some(tally) {
    tally.summarizes(result.ledger)
      and every next: Competition { tally.bars(next) == result.ledger.bars(next) }
  }

  Standing {
    player,
    past: copy past,
    ledger: replay(rules, past.map(entry => entry.facts.on_file())),
  }
}

fn rule_on(rules: Rules, season: Season, player: Str, history: [Entry], entry: Entry) -> Ruling {
  proved require history.has(entry)
  claim is_from(rules, season, player, history, result) and result.entry == entry

  past = games_before(season, history, entry)
  verdict = decide(rules, past.map(each => each.facts), entry.facts.competition)
  Ruling { entry, standing: standing(rules, player, past), verdict }
}

// A game with the same kickoff isn't among these, wherever it comes in the history.
fn games_before(season: Season, history: [Entry], entry: Entry) -> List<Entry> {
  claim result == earlier_games(season, history, entry)

  start = season.games[entry.game].fixture.start()
  history.filter(other => season.games[other.game].fixture.start() < start)
}

fn Ruling.order(self, season: Season) -> (Int, Int, Text) {
  (@entry.game, Int(@entry.side), season.players[@standing.player].name)
}

// ## Terms for the claims

pub spec fn count_for(rulings: [Ruling], id: Str, game: Int) -> Int {
  rulings.count(ruling => ruling.standing.player == id and ruling.entry.game == game)
}

// Whether the game is on this weekend, and the player belongs to one of its teams on the day.
spec fn needs_ruling(season: Season, weekend: Weekend, id: Str, at: Int) -> Bool {
  game = season.games.get(at) else return false
  fixture = game.fixture
  weekend.saturday <= fixture.kickoff.date <= weekend.sunday
    and fixture.status is not :postponed | :cancelled | :home_no_show | :away_no_show
    and (season.is_member(id, fixture, :home) or season.is_member(id, fixture, :away))
}

spec fn is_founded(
  rules: Rules,
  season: Season,
  by_player: Map<Text, List<Entry>>,
  ruling: Ruling,
) -> Bool {
  player = ruling.standing.player
  by_player.get(player) is some(history) and is_from(rules, season, player, history, ruling)
}

// Whether the ruling is on one of these games, and was decided from all of those before it.
spec fn is_from(
  rules: Rules,
  season: Season,
  player: Str,
  history: [Entry],
  ruling: Ruling,
) -> Bool {
  ruling.standing.player == player
    and history.has(ruling.entry)
    and ruling.standing.past == earlier_games(season, history, ruling.entry)
    and is_decided(rules, ruling)
}

spec fn earlier_games(season: Season, history: [Entry], entry: Entry) -> [Entry] {
  history.filter(other => kicks_off_before(season, other, entry))
}

spec fn kicks_off_before(season: Season, first: Entry, second: Entry) -> Bool {
  season.games.get(first.game)?.fixture.kickoff is some(a)
    and season.games.get(second.game)?.fixture.kickoff is some(b)
    and (a.date, a.time) < (b.date, b.time)
}

spec fn is_decided(rules: Rules, ruling: Ruling) -> Bool {
  opaque
  past = ruling.standing.past.map(each => each.facts)
  if decide(rules, past, ruling.entry.facts.competition) returns verdict {
    ruling.verdict == verdict
  }
}

// What a player has left to serve after these games, as far as the reports go.
spec fn tally_on_file(rules: Rules, past: [Entry]) -> Tally? {
  tally_after(rules, past.map(entry => entry.facts.on_file()))
}

spec fn lists_offences(
  rules: Rules,
  season: Season,
  rulings: [Ruling],
  id: Str,
  history: [Entry],
) -> Bool {
  every entry in history { lists_offence(rules, season, rulings, id, history, entry) }
}

// Whether this game of the player's is listed just if they appeared in it under a ban.
spec fn lists_offence(
  rules: Rules,
  season: Season,
  rulings: [Ruling],
  id: Str,
  history: [Entry],
  entry: Entry,
) -> Bool {
  tally = tally_on_file(rules, earlier_games(season, history, entry)) else return true
  is_listed = any ruling in rulings { ruling.standing.player == id and ruling.entry == entry }
  is_listed == (entry.facts.appeared == true and tally.bars(entry.facts.competition))
}

// Whether the player is listed just if they have games left to serve.
spec fn lists_debt(rules: Rules, banned: [Standing], id: Str, history: [Entry]) -> Bool {
  tally = tally_on_file(rules, history) else return true
  is_listed = any each in banned { each.player == id }
  is_listed == (tally.bars(:league) or tally.bars(:cup))
}
