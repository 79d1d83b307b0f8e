// Follows each player through the season, from team to team.
import ./doubts { Doubt, Evidence, evidence }
import ./rules { Booking, Rules }
import ./season { Card, Game, Season, Side, qualifies }
import ./verdict { Facts }

// One game of a player's. `game` is its position in the season.
pub data Entry {
  game: Size,
  side: Side,
  is_own_team: Bool,
  facts: Facts,
  doubt: Doubt?,
  was_elsewhere: Bool = false,
}

// The rules have no ban for a red card's offence.
pub data UnruledCard { offence: Text, game: Text }

// Returns each registered player's games in order, by the player's id. They're the games of the
// team that the player belonged to on the day, and any others whose reports name the player.
pub fn histories(rules: Rules, season: Season) -> Map<Text, List<Entry>> {
  var by_player = Map<Text, List<Entry>>()
  for at, game in season.games {
    sides = [evidence(season, at, :home), evidence(season, at, :away)]
    for id, (side, is_own_team) in involved(season, game, sides) {
      var facts = facts_about(rules, game, sides, side, id) catch e {
        fail UnruledCard { offence: e.offence, game: game.label() }
      }

      if not is_own_team { facts.qualifies = false }
      doubt = if facts.is_certain() { none } else { sides[Int(side)].doubt }
      by_player.get_or_insert(id, []).push(Entry { game: at, side, is_own_team, facts, doubt })
    }
  }

  for _, edit history in by_player { discount_games_spent_elsewhere(season, edit history) }
  by_player
}

// The players whom a game concerns, each with a side, and whether that's the player's own team.
fn involved(season: Season, game: Game, sides: [Evidence; 2]) -> Map<Text, (Side, Bool)> {
  var players = Map<Text, (Side, Bool)>()
  for side in Side.all {
    for id in season.roster(game.fixture, side) { players[id] = (side, true) }
  }

  for side in Side.all {
    sheet = sides[Int(side)].sheet else continue
    for id in sheet.names() {
      if season.players.has(id) and not players.has(id) { players[id] = (side, false) }
    }
  }

  players
}

fn facts_about(rules: Rules, game: Game, sides: [Evidence; 2], side: Side, id: Str) -> Facts {
  var is_named = false, cards = List<Card>()
  for each in sides {
    sheet = each.sheet else continue
    if sheet.lineup.any(name => name == id) { is_named = true }
    cards.append(sheet.cards.filter(card => card.player == id))
  }

  // Even a card that was overturned shows that the player was there.
  appeared = is_named or not cards.is_empty()
  booking = standing_booking(rules, cards)
  doubt = sides[Int(side)].doubt
  may_have_appeared = doubt?.hides_appearances() else false
  may_have_more_cards = (doubt?.hides_cards() else false) and booking.dismissal is none

  Facts {
    competition: game.competition,
    qualifies: qualifies(rules, game.fixture.status, side),
    appeared: if appeared or not may_have_appeared { appeared } else { none },
    booking: if may_have_more_cards { none } else { booking },
  }
}

fn standing_booking(rules: Rules, cards: [Card]) -> Booking {
  claim if cards.all(card => card.overturned) { succeeds and result == Booking {} }

  standing = cards.filter(card => not card.overturned)
  reds = standing.filter(card => card.color is :red)
  offences = reds.map(card => card.offence else panic("a red card has an offence"))
  rules.judge(standing.size - reds.size, offences)
}

// A player who turned out for another team while their own was playing didn't stay out.
fn discount_games_spent_elsewhere(season: Season, edit history: List<Entry>) {
  busy = Set.of(history.filter_map(entry => {
    if entry.facts.appeared == true { season.games[entry.game].fixture.start() } else { none }
  }))

  for edit entry in history {
    if entry.facts.appeared != true and busy.has(season.games[entry.game].fixture.start()) {
      entry.was_elsewhere = true
      entry.facts.qualifies = false
    }
  }
}
