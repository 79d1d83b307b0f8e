// Why gathering a player's entries game by game, and then discounting them, makes their history.
part of history

// The player's entries for the games before `end`, before shared kickoffs are discounted.
spec fn is_gathered(rules: Rules, season: Season, id: Str, entries: [Entry], end: Int) -> Bool {
  lists_games(season, id, entries, end) and every entry in entries {
    is_faithful(rules, season, id, entry)
      and entry.facts.qualifies == by_status(rules, season, entry)
  }
}

spec fn is_discounted(season: Season, history: [Entry], before: Entry, after: Entry) -> Bool {
  has_rival = any other in history {
    shares_kickoff(season, before, other)
      and (other.facts.appeared is none or other.facts.qualifies != false)
  }

  after.game == before.game
    and after.side == before.side
    and after.is_own_team == before.is_own_team
    and after.facts == Facts { ..before.facts, qualifies: after.facts.qualifies }
    and if was_elsewhere(season, history, before) {
      after.facts.qualifies == false
    } else if before.facts.appeared != true and before.facts.qualifies == true and has_rival {
      after.facts.qualifies is none
    } else {
      after.facts.qualifies == before.facts.qualifies
    }
}

proof fn discounting_makes_a_history(
  rules: Rules,
  season: Season,
  id: Str,
  before: [Entry],
  after: [Entry],
) {
  require is_gathered(rules, season, id, before, season.games.size)
  require after.size == before.size
  require every at, entry in before { is_discounted(season, before, entry, after[at]) }
  claim is_history_of(rules, season, id, after)

  prove every at, entry in after {
    was_elsewhere(season, after, entry) == was_elsewhere(season, before, before[at])
  }
}
