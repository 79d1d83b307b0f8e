// One player's bans, and the games that served them, when everything about each game is known.
part proofs/ledger

import ./rules {
  Booking, Competition, Penalty, Rules, Scope, Threshold, Warnings, covers, is_as_grave, only,
  reaches,
}
import ./tally { Tally, owed, tally_after }

// What happened to one player in one game.
pub data Event {
  competition: Competition,
  qualifies: Bool,  // The rules let this game serve a ban.
  appeared: Bool,
  booking: Booking,
}

pub type Cause = dismissal(offence: Text) | warnings(count: Int, counted_in: Scope)

// `shown_in` and `served_by` are positions in the ledger's events.
pub data Ban { cause: Cause, shown_in: Size, scope: Scope, games: Int, served_by: List<Size> = [] }

pub fn Ban.games_left(self) -> Int { @games - @served_by.size }

pub fn Ban.bars(self, competition: Competition) -> Bool {
  @games_left() > 0 and covers(@scope, competition)
}

pub type Ledger {
  pub readonly events: List<Event> = [],
  pub readonly bans: List<Ban> = [],  // oldest first
  pub readonly warnings: Warnings = Warnings {},
}
  // A game counts toward a ban only if it came after the card, it qualifies, the ban covers its
  // competition, and the player stayed out.
  claim every ban in @bans {
    ban.shown_in < @events.size
      and ban.served_by.size <= ban.games
      and every game in ban.served_by {
        ban.shown_in < game < @events.size
          and @events[game].qualifies
          and covers(ban.scope, @events[game].competition)
          and not @events[game].appeared
      }
  }
  // One game never serves two bans, or one ban twice.
  claim every a, first in @bans {
    every b, second in @bans {
      every i, game in first.served_by {
        every j, other in second.served_by {
          if game == other { a == b and i == j }
        }
      }
    }
  }

pub fn replay(rules: Rules, events: [Event]) -> Ledger {
  claim result.events == events

  // No dismissal is forgotten or shortened.
  claim every at, event in events { has_ban_for(result.bans, at, event) }

  // A warning that reaches a threshold brings its ban, or a graver threshold's.
  claim every at in 0..events.size {
    every threshold in rules.warnings {
      if ends_at_threshold(events[..at + 1], threshold) {
        has_warnings_ban(result.bans, at, threshold.ban)
      }
    }
  }

  // Every ban comes from a dismissal or such a warning, and no card is punished twice.
  claim every ban in result.bans { is_earned(rules, events, ban) }
  claim has_no_repeats(result.bans)

  // The tally, which verdicts are based on, agrees with the ledger.
  claim if tally_after(rules, events) is some(tally) {
    tally.summarizes(result) and every next: Competition { tally.bars(next) == result.bars(next) }
  }

  // Looking back at a game gives the answer that the tally gave just before it.
  claim every at, event in events {
    if tally_after(rules, events[..at]) is some(tally) {
      was_barred(result.bans, at, event.competition) == tally.bars(event.competition)
    }
  }

  // A suspended player who stays out of a game that qualifies has served it.
  claim every at, event in events {
    if event.qualifies and not event.appeared and was_barred(result.bans, at, event.competition) {
      is_served(result.bans, at)
    }
  }

  var ledger = Ledger {}
  for at, event in events {
    // The counts of warnings are those of the games so far.
    invariant ledger.warnings.league == warnings_in(events[..at], :league)
      and ledger.warnings.cup == warnings_in(events[..at], :cup)

    invariant if tally_after(rules, events[..at]) is some(tally) { tally.summarizes(ledger) }

    proof tally_bars_alike(ledger)
    ledger.record(rules, event)
  }

  proof tally_bars_alike(ledger)
  ledger
}

pub fn Ledger.bars(self, competition: Competition) -> Bool {
  claim result == was_barred(@bans, @events.size, competition)

  @bans.any(ban => ban.bars(competition))
}

// Adds the player's next game.
fn Ledger.record(edit self, rules: Rules, event: Event) {
  proved require @warnings.league == warnings_in(@events, :league)
  proved require @warnings.cup == warnings_in(@events, :cup)
  claim @events == old @events + [event]
  claim @warnings.league == warnings_in(@events, :league)
  claim @warnings.cup == warnings_in(@events, :cup)
  claim every threshold in rules.warnings {
    if ends_at_threshold(@events, threshold) {
      has_warnings_ban(@bans, (old @events).size, threshold.ban)
    }
  }

  claim every at in (old @bans).size..@bans.size {
    @bans[at].shown_in == (old @events).size and is_earned(rules, @events, @bans[at])
  }

  claim if has_no_repeats(old @bans) { has_no_repeats(@bans) }
  claim has_ban_for(@bans, (old @events).size, event)
  claim @bans.size >= (old @bans).size and every at, ban in old @bans {
    @bans[at].shown_in == ban.shown_in
      and @bans[at].cause == ban.cause
      and @bans[at].games == ban.games
      and @bans[at].scope == ban.scope
  }

  // What was so of the earlier games stays so.
  claim every game in 0..=(old @events).size {
    every competition: Competition {
      was_barred(@bans, game, competition) == was_barred(old @bans, game, competition)
    }
  }

  claim every game in 0..(old @events).size {
    if is_served(old @bans, game) { is_served(@bans, game) }
  }

  claim if event.qualifies and not event.appeared and (old self).bars(event.competition) {
    is_served(@bans, (old @events).size)
  }

  claim every tally: Tally {
    if tally.summarizes(old self) and tally.checked_after(rules, event) is some(next) {
      next.summarizes(self)
    }
  }

  game = @events.size
  @events.push(event)
  if event.qualifies and not event.appeared { serve(edit @bans, game, event.competition) }

  if event.booking.is_warned {
    @warnings = @warnings.plus_one(event.competition)
    if rules.threshold_reached(@warnings, event.competition) is some(threshold) {
      cause = Cause.warnings(@warnings.count(threshold.counted_in), threshold.counted_in)
      impose(edit @bans, new_ban(cause, game, event.competition, threshold.ban))
    }
  }

  if event.booking.dismissal is some(dismissal) {
    cause = Cause.dismissal(dismissal.offence)
    impose(edit @bans, new_ban(cause, game, event.competition, dismissal.penalty))
  }
}

fn serve(edit bans: List<Ban>, game: Size, competition: Competition) {
  proved require every ban in bans { ban.served_by.size <= ban.games }
  spec own = only(competition)
  claim every scope: Scope {
    is_served =
      owed(old bans, scope) > 0 and (scope == own or (scope is :both and owed(old bans, own) == 0))
    owed(bans, scope) == owed(old bans, scope) - if is_served { 1 } else { 0 }
  }

  if next_to_serve(bans, competition) is some(at) { bans[at].served_by.push(game) }
}

fn impose(edit bans: List<Ban>, take ban: Ban) {
  claim bans == old bans + [ban]
  claim every scope: Scope {
    owed(bans, scope)
      == owed(old bans, scope) + if scope == ban.scope { ban.games - ban.served_by.size } else { 0 }
  }

  bans.push(ban)
}

fn new_ban(cause: Cause, game: Size, competition: Competition, penalty: Penalty) -> Ban {
  Ban { cause, shown_in: game, scope: penalty.scope(competition), games: penalty.games }
}

// A ban that's limited to this competition goes first, since no other competition can serve it.
fn next_to_serve(bans: [Ban], competition: Competition) -> Size? {
  proved require every ban in bans { ban.served_by.size <= ban.games }
  claim if result is some(at) { at < bans.size and bans[at].bars(competition) }
  claim if result is some(at) and bans[at].scope is :both { owed(bans, only(competition)) == 0 }
  claim if result is some(at) { owed(bans, bans[at].scope) > 0 }
  claim if result is none {
    owed(bans, only(competition)) == 0 and owed(bans, :both) == 0
  }

  bans.find_where(ban => ban.bars(competition) and ban.scope is not :both)
    else bans.find_where(ban => ban.bars(competition))
}

// ## Terms for the claims

// Whether the last of these games had a warning that reached the threshold.
spec fn ends_at_threshold(events: [Event], threshold: Threshold) -> Bool {
  last = events.last() else return false
  last.booking.is_warned
    and reaches(
      threshold,
      warnings_in(events, :league),
      warnings_in(events, :cup),
      last.competition,
    )
}

spec fn warnings_in(events: [Event], competition: Competition) -> Int {
  events.count(event => event.booking.is_warned and event.competition == competition)
}

// Whether the ban has the length and the scope that the rules give the card behind it.
spec fn is_earned(rules: Rules, events: [Event], ban: Ban) -> Bool {
  event = events.get(ban.shown_in) else return false
  match ban.cause {
    :dismissal(offence) => event.booking.dismissal is some(given)
      and given.offence == offence
      and ban.games == given.penalty.games
      and ban.scope == given.penalty.scope(event.competition)
    :warnings(_, _) => any threshold in rules.warnings {
      ends_at_threshold(events[..ban.shown_in + 1], threshold)
        and ban.games == threshold.ban.games
        and ban.scope == threshold.ban.scope(event.competition)
    }
  }
}

// Whether a warning in this game brought a ban that's at least as grave as the penalty.
spec fn has_warnings_ban(bans: [Ban], at: Int, penalty: Penalty) -> Bool {
  any ban in bans {
    ban.shown_in == at
      and ban.cause is :warnings(_, _)
      and (ban.games > penalty.games
        or (ban.games == penalty.games and (ban.scope is :both or not penalty.crosses)))
  }
}

// A game brings at most one ban for a warning, and then one for a dismissal.
spec fn has_no_repeats(bans: [Ban]) -> Bool {
  every a, first in bans {
    every b, second in bans {
      if a < b and first.shown_in == second.shown_in {
        first.cause is :warnings(_, _) and second.cause is :dismissal(_)
      }
    }
  }
}

// Whether a ban that covers the competition had games left just before this one.
pub spec fn was_barred(bans: [Ban], game: Int, competition: Competition) -> Bool {
  any ban in bans { was_unfinished(ban, game) and covers(ban.scope, competition) }
}

spec fn was_unfinished(ban: Ban, game: Int) -> Bool {
  ban.shown_in < game and ban.served_by.count(served => served < game) < ban.games
}

spec fn is_served(bans: [Ban], game: Size) -> Bool {
  any ban in bans { ban.served_by.has(game) }
}

spec fn has_ban_for(bans: [Ban], at: Int, event: Event) -> Bool {
  dismissal = event.booking.dismissal else return true
  any ban in bans {
    ban.shown_in == at
      and ban.games == dismissal.penalty.games
      and ban.scope == dismissal.penalty.scope(event.competition)
  }
}
