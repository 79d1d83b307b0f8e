// Follows each player through the season, from team to team.
import ./doubts { Doubt, Evidence, evidence }
import ./rules { Booking, Rules }
import ./season { Card, Game, Season, Side, qualifies }
import ./verdict { Facts }

// One game of a player's. `game` is its position in the season.
pub data Entry {
  game: Size,
  side: Side,
  is_own_team: Bool,
  facts: Facts,
  doubt: (Side, Doubt)?,  // with the side that it's about
  was_elsewhere: Bool = false,
}

// The rules have no ban for a red card's offence.
pub data UnruledCard { offence: Text, game: Text }

// Returns each registered player's games in order, by the player's id. They're the games of the
// team that the player belonged to on the day, and any others whose reports name the player.
pub fn histories(rules: Rules, season: Season) -> Map<Text, List<Entry>> {
  var by_player = Map<Text, List<Entry>>()
  for at, game in season.games {
    sides = [evidence(season, at, :home), evidence(season, at, :away)]
    for id, (side, is_own_team) in involved(season, game) {
      var facts = facts_about(rules, game, sides, side, id) catch e {
        fail UnruledCard { offence: e.offence, game: game.label() }
      }

      if not is_own_team { facts.qualifies = false }
      doubt = if facts.is_certain() { none } else { first_doubt(game, sides, side, id) }
      by_player.get_or_insert(id, []).push(Entry { game: at, side, is_own_team, facts, doubt })
    }
  }

  for _, edit history in by_player { history = discount_shared_kickoffs(season, history) }
  by_player
}

// The players whom a game concerns, each with a side, and whether that's the player's own team.
fn involved(season: Season, game: Game) -> Map<Text, (Side, Bool)> {
  var players = Map<Text, (Side, Bool)>()
  for side in Side.all {
    for id in season.roster(game.fixture, side) { players[id] = (side, true) }
  }

  for side in Side.all {
    sheet = game.sheet(side) else continue
    for id in sheet.names() {
      if season.players.has(id) and not players.has(id) { players[id] = (side, false) }
    }
  }

  players
}

// The sides whose sheets have to be sound: those of the team that the player is with, and any
// other that names the player.
fn sides_that_matter(game: Game, side: Side, id: Str) -> List<Side> {
  Side.all.filter(each => {
    game.fixture.team(each) == game.fixture.team(side) or (game.sheet(each)?.has(id) else false)
  })
}

fn first_doubt(game: Game, sides: [Evidence; 2], side: Side, id: Str) -> (Side, Doubt)? {
  for each in sides_that_matter(game, side, id) {
    if sides[Int(each)].doubt is some(doubt) { return (each, doubt) }
  }

  none
}

fn facts_about(rules: Rules, game: Game, sides: [Evidence; 2], side: Side, id: Str) -> Facts {
  var is_named = false, cards = List<Card>()
  for each in sides {
    sheet = each.sheet else continue
    if sheet.lineup.any(name => name == id) { is_named = true }
    cards.append(sheet.cards.filter(card => card.player == id))
  }

  // Even a card that was overturned shows that the player was there.
  appeared = is_named or not cards.is_empty()
  booking = standing_booking(rules, cards)
  matter = sides_that_matter(game, side, id)
  may_have_appeared = matter.any(each => sides[Int(each)].hides_appearances())
  may_have_more_cards = matter.any(each => sides[Int(each)].hides_cards_of(id))

  Facts {
    competition: game.competition,
    qualifies: qualifies(rules, game.fixture.status, side),
    appeared: if appeared or not may_have_appeared { appeared } else { none },
    booking: if may_have_more_cards { none } else { booking },
  }
}

fn standing_booking(rules: Rules, cards: [Card]) -> Booking {
  claim if cards.all(card => card.overturned) { succeeds and result == Booking {} }
  claim fails == any card in cards { is_standing_red(card) and not is_ruled(rules, card) }
  claim if succeeds { comes_to(rules, cards, result) }

  reds = cards.filter(card => card.color is :red and not card.overturned)
  offences = reds.map(card => card.offence else panic("a red card has an offence"))
  yellows = cards.count(card => card.color is :yellow and not card.overturned)
  prove every offence in offences {
    any card in cards { is_standing_red(card) and card.offence == offence }
  }

  rules.judge(yellows, offences)
}

// An overturned card makes no difference to what the player's other cards come to.
pub proof fn overturned_card_is_ignored(rules: Rules, others: [Card], all: [Card], at: Size) {
  require at < all.size, all[at].overturned, others == all.without(at)
  claim if standing_booking(rules, others) returns booking {
    standing_booking(rules, all) == booking
  }
}

fn discount_shared_kickoffs(season: Season, history: [Entry]) -> List<Entry> {
  history.map(entry => {
    kickoff = season.games[entry.game].fixture.kickoff
    entry.beside(season, history.filter(other => {
      other.game != entry.game and season.games[other.game].fixture.kickoff == kickoff
    }))
  })
}

// What's left of an entry, given the player's other games with the same kickoff.
fn Entry.beside(self, season: Season, others: [Entry]) -> Entry {
  if @facts.appeared == true { return self }

  // A player who turned out for another team while their own was playing didn't stay out.
  if others.any(other => other.facts.appeared == true) {
    return Entry { ..self, was_elsewhere: true, facts: Facts { ..@facts, qualifies: false } }
  }

  // The player may have been in the other game, or the two may be one game, listed twice.
  rival =
    others.first_where(other => other.facts.appeared is none or other.facts.qualifies != false)
  if @facts.qualifies == true and rival is some(other) {
    doubt = @doubt else (@side, Doubt.shared_kickoff(season.games[other.game].label()))
    return Entry { ..self, doubt, facts: Facts { ..@facts, qualifies: none } }
  }

  self
}

// ## Terms for the claims

spec fn is_standing_red(card: Card) -> Bool { card.color is :red and not card.overturned }

spec fn is_ruled(rules: Rules, card: Card) -> Bool {
  card.offence is some(offence) and rules.red_cards.has(offence)
}

// Whether the booking is the gravest that the cards which stand call for, and no more.
spec fn comes_to(rules: Rules, cards: [Card], booking: Booking) -> Bool {
  yellows = cards.count(card => card.color is :yellow and not card.overturned)
  is_enough = (yellows < 2 or booking.bans_at_least(rules.two_yellows)) and every card in cards {
    if is_standing_red(card) {
      card.offence is some(offence)
        and rules.red_cards.get(offence) is some(penalty)
        and booking.bans_at_least(penalty)
    }
  }

  is_deserved = if booking.dismissal is some(given) {
    (yellows >= 2 and given.penalty == rules.two_yellows) or any card in cards {
      is_standing_red(card)
        and card.offence == given.offence
        and rules.red_cards.get(given.offence) == given.penalty
    }
  } else {
    true
  }

  booking.is_warned == (yellows == 1) and is_enough and is_deserved
}
