// Follows each player through the season, from team to team.
part proofs/history

import ./doubts {
  Doubt, Evidence, evidence, is_evidence, shows_all_cards, shows_all_players, usable_sheet,
}
import ./rules { Booking, Rules }
import ./season { Card, Game, Season, Sheet, Side, qualifies }
import ./verdict { Facts }

// One game of a player's. `game` is its position in the season.
pub data Entry {
  game: Size,
  side: Side,
  is_own_team: Bool,
  facts: Facts,
  doubt: (Side, Doubt)?,  // with the side that it's about
  was_elsewhere: Bool = false,
}

// The rules have no ban for a red card's offence.
pub data UnruledCard { offence: Text, game: Text }

// Returns each registered player's games in order, by the player's id. They're the games of the
// team that the player belonged to on the day, and any others whose reports name the player.
pub fn histories(rules: Rules, season: Season) -> Map<Text, List<Entry>> {
  claim if succeeds {
    every id, history in result { is_history_of(rules, season, id, history) }
  }

  claim if succeeds {
    every id: Text {
      every game in season.games {
        if concerns(season, game, id) { result.has(id) }
      }
    }
  }

  claim if fails {
    any at in 0..season.games.size { has_unruled_card(rules, season, at) }
  }

  var by_player = Map<Text, List<Entry>>()
  for at, game in season.games {
    invariant every id: Text {
      is_gathered(rules, season, id, by_player.get(id) else [], at)
    }

    sides = [evidence(season, at, :home), evidence(season, at, :away)]
    players = involved(season, game)
    for id, (side, is_own_team) in players {
      invariant every each: Text {
        is_gathered(
          rules,
          season,
          each,
          by_player.get(each) else [],
          if _rest.has(each) { at } else { at + 1 },
        )
      }

      entry = entry_for(rules, season, at, sides, id, side, is_own_team) catch e {
        fail UnruledCard { offence: e.offence, game: game.label() }
      }

      by_player.get_or_insert(id, []).push(entry)
    }
  }

  for id, edit history in by_player {
    proof discounting_makes_a_history(
      rules,
      season,
      id,
      history,
      discount_shared_kickoffs(season, history),
    )
    history = discount_shared_kickoffs(season, history)
  }

  by_player
}

// The players whom a game concerns, each with a side, and whether that's the player's own team.
fn involved(season: Season, game: Game) -> Map<Text, (Side, Bool)> {
  claim every id: Text { result.has(id) == concerns(season, game, id) }
  claim every id, place in result { is_placed(season, game, id, place.0, place.1) }

  var players = Map<Text, (Side, Bool)>()
  add_new(edit players, season.roster(game.fixture, :home), (:home, true))
  add_new(edit players, season.roster(game.fixture, :away), (:away, true))
  add_new(edit players, registered_on(season, game.sheet(:home)), (:home, false))
  add_new(edit players, registered_on(season, game.sheet(:away)), (:away, false))
  players
}

fn add_new(edit players: Map<Text, (Side, Bool)>, ids: [Text], place: (Side, Bool)) {
  claim every id: Text {
    if ids.has(id) and not (old players).has(id) {
      players.get(id) == place
    } else {
      players.get(id) == (old players).get(id)
    }
  }

  for id in ids {
    if not players.has(id) { players[id] = place }
  }
}

fn registered_on(season: Season, sheet: Sheet?) -> List<Text> {
  claim every id: Text {
    result.has(id) == (season.players.has(id) and names(sheet, id))
  }

  filed = sheet else return []
  filed.names().map(id => Text(id)).filter(id => season.players.has(id))
}

fn entry_for(
  rules: Rules,
  season: Season,
  at: Size,
  sides: [Evidence; 2],
  id: Str,
  side: Side,
  is_own_team: Bool,
) -> Entry {
  proved require at < season.games.size
  proved require is_evidence(season, at, :home, sides[0])
    and is_evidence(season, at, :away, sides[1])
  proved require is_placed(season, season.games[at], id, side, is_own_team)
  claim if fails { has_unruled_card(rules, season, at) }
  claim if succeeds { result.game == at and is_faithful(rules, season, id, result) }
  claim if succeeds { result.facts.qualifies == by_status(rules, season, result) }

  // The sheets that have to be sound are those of the player's team, and any that names the player.
  game = season.games[at]
  matter = Side.all.filter(each => {
    (is_own_team and game.fixture.team(each) == game.fixture.team(side))
      or (game.sheet(each)?.has(id) else false)
  })

  prove every each: Side { matter.has(each) == is_with(season, game, each, id) }
  var facts = facts_about(rules, game, sides, matter, id)
  facts.qualifies = if is_own_team { qualifies(rules, game.fixture.status, side) } else { false }
  doubt = if facts.is_certain() { none } else { first_doubt(sides, matter) }
  Entry { game: at, side, is_own_team, facts, doubt }
}

fn first_doubt(sides: [Evidence; 2], matter: [Side]) -> (Side, Doubt)? {
  for side in matter {
    if sides[Int(side)].doubt is some(doubt) { return (side, doubt) }
  }

  none
}

// What the sheets show of a player, which leaves open whether the game qualifies.
fn facts_about(rules: Rules, game: Game, sides: [Evidence; 2], matter: [Side], id: Str) -> Facts {
  cards = cards_on(sides[0].sheet, id) + cards_on(sides[1].sheet, id)
  booking = standing_booking(rules, cards)

  // Even a card that was overturned shows that the player was there.
  appeared = sides.any(each => each.sheet?.has(id) else false)
  may_have_appeared = matter.any(side => sides[Int(side)].hides_appearances())

  Facts {
    competition: game.competition,
    qualifies: none,
    appeared: if appeared or not may_have_appeared { appeared } else { none },
    booking,
    may_have_more_cards: matter.any(side => sides[Int(side)].hides_cards()),
  }
}

fn cards_on(sheet: Sheet?, id: Str) -> List<Card> {
  claim result == shown_to(id, sheet)

  filed = sheet else return []
  filed.cards.filter(card => card.player == id)
}

fn standing_booking(rules: Rules, cards: [Card]) -> Booking {
  claim if cards.all(card => card.overturned) { succeeds and result == Booking {} }
  claim fails == any card in cards { is_standing_red(card) and not is_ruled(rules, card) }
  claim if succeeds { comes_to(rules, cards, result) and rules.could_give(result) }

  reds = cards.filter(card => card.color is :red and not card.overturned)
  offences = reds.map(card => card.offence else panic("a red card has an offence"))
  yellows = cards.count(card => card.color is :yellow and not card.overturned)
  rules.judge(yellows, offences)
}

// An overturned card makes no difference to what the player's other cards come to.
pub proof fn overturned_card_is_ignored(rules: Rules, others: [Card], all: [Card], at: Size) {
  require at < all.size, all[at].overturned, others == all.without(at)
  claim if standing_booking(rules, others) returns booking {
    standing_booking(rules, all) == booking
  }
}

// Whatever cards a doubtful sheet leaves out, the verdict allows for what they'd all come to.
pub proof fn hidden_cards_are_allowed_for(
  rules: Rules,
  shown: [Card],
  hidden: [Card],
  all: [Card],
) {
  require all == shown + hidden
  claim if standing_booking(rules, shown) returns on_file
      and standing_booking(rules, all) returns truth {
    rules.could_give(truth) and rules.could_grow(on_file, truth)
  }
}

fn discount_shared_kickoffs(season: Season, history: [Entry]) -> List<Entry> {
  claim result.size == history.size
  claim every at, entry in history { is_discounted(season, history, entry, result[at]) }

  history.map(entry => {
    kickoff = season.games[entry.game].fixture.kickoff
    entry.beside(season, history.filter(other => {
      other.game != entry.game and season.games[other.game].fixture.kickoff == kickoff
    }))
  })
}

// What's left of an entry, given the player's other games with the same kickoff.
fn Entry.beside(self, season: Season, others: [Entry]) -> Entry {
  if @facts.appeared == true { return self }

  // A player who turned out for another team while their own was playing didn't stay out.
  if others.any(other => other.facts.appeared == true) {
    return Entry { ..self, was_elsewhere: true, facts: Facts { ..@facts, qualifies: false } }
  }

  // The player may have been in the other game, or the two may be one game, listed twice.
  rival =
    others.first_where(other => other.facts.appeared is none or other.facts.qualifies != false)
  if @facts.qualifies == true and rival is some(other) {
    doubt = @doubt else (@side, Doubt.shared_kickoff(season.games[other.game].label()))
    return Entry { ..self, doubt, facts: Facts { ..@facts, qualifies: none } }
  }

  self
}

// ## Terms for the claims

// Whether these are all of the games that concern the player, each once and in order, with what's
// known of each.
pub spec fn is_history_of(rules: Rules, season: Season, id: Str, history: [Entry]) -> Bool {
  lists_games(season, id, history, season.games.size) and every entry in history {
    is_faithful(rules, season, id, entry)
      and qualifies_rightly(rules, season, history, entry)
      and counts_alone(season, history, entry)
  }
}

// Whether the entries are for just those games before `end` that concern the player, in order.
pub spec fn lists_games(season: Season, id: Str, entries: [Entry], end: Int) -> Bool {
  every a, first in entries {
    every b, second in entries {
      if a < b { first.game < second.game }
    }
  }
    and every entry in entries {
      entry.game < end and season.games.get(entry.game) is some(game) and concerns(season, game, id)
    }
    and every at, game in season.games {
      if at < end and concerns(season, game, id) {
        any entry in entries { entry.game == at }
      }
    }
}

spec fn shares_kickoff(season: Season, entry: Entry, other: Entry) -> Bool {
  other.game != entry.game
    and season.games.get(entry.game) is some(this)
    and season.games.get(other.game) is some(that)
    and this.fixture.kickoff == that.fixture.kickoff
}

spec fn was_elsewhere(season: Season, history: [Entry], entry: Entry) -> Bool {
  entry.facts.appeared != true and any other in history {
    shares_kickoff(season, entry, other) and other.facts.appeared == true
  }
}

// A game's status says whether it qualifies, unless the player had another at the same time.
spec fn qualifies_rightly(rules: Rules, season: Season, history: [Entry], entry: Entry) -> Bool {
  if was_elsewhere(season, history, entry) { return entry.facts.qualifies == false }
  entry.facts.qualifies == by_status(rules, season, entry)
    or (entry.facts.qualifies is none
      and any other in history { shares_kickoff(season, entry, other) })
}

// A game doesn't count as served if the player may have been in another with the same kickoff, or
// if that one could count as well.
spec fn counts_alone(season: Season, history: [Entry], entry: Entry) -> Bool {
  entry.facts.qualifies != true or entry.facts.appeared == true or every other in history {
    if shares_kickoff(season, entry, other) {
      other.facts.appeared == false and other.facts.qualifies == false
    }
  }
}

spec fn names(sheet: Sheet?, id: Str) -> Bool {
  filed = sheet else return false
  any name in filed.lineup { name == id } or any card in filed.cards { card.player == id }
}

spec fn shown_to(id: Str, sheet: Sheet?) -> [Card] {
  filed = sheet else return []
  filed.cards.filter(card => card.player == id)
}

// Whether the player belongs to this side on the day, or is on its sheet.
spec fn is_with(season: Season, game: Game, side: Side, id: Str) -> Bool {
  season.is_member(id, game.fixture, side)
    or (game.filing is :filed(report)
      and names(if side is :home { report.home } else { report.away }, id))
}

pub spec fn concerns(season: Season, game: Game, id: Str) -> Bool {
  season.players.has(id) and (is_with(season, game, :home, id) or is_with(season, game, :away, id))
}

// A member of either team is put with it, and anyone else with a side whose sheet names them.
pub spec fn is_placed(season: Season, game: Game, id: Str, side: Side, is_own_team: Bool) -> Bool {
  if is_own_team { return season.is_member(id, game.fixture, side) }
  not season.is_member(id, game.fixture, :home)
    and not season.is_member(id, game.fixture, :away)
    and is_with(season, game, side, id)
}

// Whether the game can serve the player's bans, going by its status alone. A guest's game can't.
spec fn by_status(rules: Rules, season: Season, entry: Entry) -> Bool? {
  game = try season.games.get(entry.game)
  if entry.is_own_team { qualifies(rules, game.fixture.status, entry.side) } else { false }
}

// Whether an entry says all that the game's sheets show of the player, and no more.
pub spec fn is_faithful(rules: Rules, season: Season, id: Str, entry: Entry) -> Bool {
  opaque
  game = season.games.get(entry.game) else return false
  (home, away) = (usable_sheet(season, entry.game, :home), usable_sheet(season, entry.game, :away))
  is_absence_shown = every side: Side {
    if is_with(season, game, side, id) { shows_all_players(season, entry.game, side) }
  }

  are_cards_shown = every side: Side {
    if is_with(season, game, side, id) { shows_all_cards(season, entry.game, side) }
  }

  facts = entry.facts
  is_placed(season, game, id, entry.side, entry.is_own_team)
    and facts.competition == game.competition
    and (facts.appeared == true) == (names(home, id) or names(away, id))
    and (facts.appeared == true or (facts.appeared == false) == is_absence_shown)
    and facts.may_have_more_cards == not are_cards_shown
    and comes_to(rules, shown_to(id, home) + shown_to(id, away), facts.booking)
}

spec fn is_standing_red(card: Card) -> Bool { card.color is :red and not card.overturned }

spec fn is_ruled(rules: Rules, card: Card) -> Bool {
  card.offence is some(offence) and rules.red_cards.has(offence)
}

pub spec fn has_unruled_card(rules: Rules, season: Season, at: Int) -> Bool {
  any side: Side {
    usable_sheet(season, at, side) is some(sheet)
      and any card in sheet.cards { is_standing_red(card) and not is_ruled(rules, card) }
  }
}

// Whether the booking is the gravest that the cards which stand call for, and no more.
spec fn comes_to(rules: Rules, cards: [Card], booking: Booking) -> Bool {
  yellows = cards.count(card => card.color is :yellow and not card.overturned)
  is_enough = (yellows < 2 or booking.bans_at_least(rules.two_yellows)) and every card in cards {
    if is_standing_red(card) {
      card.offence is some(offence)
        and rules.red_cards.get(offence) is some(penalty)
        and booking.bans_at_least(penalty)
    }
  }

  is_deserved = if booking.dismissal is some(given) {
    (yellows >= 2 and given.penalty == rules.two_yellows) or any card in cards {
      is_standing_red(card)
        and card.offence == given.offence
        and rules.red_cards.get(given.offence) == given.penalty
    }
  } else {
    true
  }

  booking.is_warned == (yellows == 1) and is_enough and is_deserved
}
