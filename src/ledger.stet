// One player's bans, and the games that served them, when everything about each game is known.
import ./rules { Booking, Competition, Penalty, Rules, Scope, Warnings, covers, only }
import ./tally { Tally, owed, tally_after }

// What happened to one player in one game.
pub data Event {
  competition: Competition,
  qualifies: Bool,  // The rules let this game serve a ban.
  appeared: Bool,
  booking: Booking,
}

pub type Cause = dismissal(offence: Text) | warnings(count: Int, counted_in: Scope)

// `shown_in` and `served_by` are positions in the ledger's events.
pub data Ban { cause: Cause, shown_in: Size, scope: Scope, games: Int, served_by: List<Size> = [] }

pub fn Ban.games_left(self) -> Int { @games - @served_by.size }

pub fn Ban.bars(self, competition: Competition) -> Bool {
  @games_left() > 0 and covers(@scope, competition)
}

pub type Ledger {
  pub readonly events: List<Event> = [],
  pub readonly bans: List<Ban> = [],  // oldest first
  pub readonly warnings: Warnings = Warnings {},
}
  // A game counts toward a ban only if it came after the card, it qualifies, the ban covers its
  // competition, and the player stayed out.
  claim every ban in @bans {
    ban.shown_in < @events.size
      and ban.served_by.size <= ban.games
      and every game in ban.served_by {
        ban.shown_in < game < @events.size
          and @events[game].qualifies
          and covers(ban.scope, @events[game].competition)
          and not @events[game].appeared
      }
  }
  // One game never serves two bans, or one ban twice.
  claim every a, first in @bans {
    every b, second in @bans {
      every i, game in first.served_by {
        every j, other in second.served_by {
          if game == other { a == b and i == j }
        }
      }
    }
  }

spec fn has_ban_for(bans: [Ban], at: Int, event: Event) -> Bool {
  dismissal = event.booking.dismissal else return true
  any ban in bans {
    ban.shown_in == at
      and ban.games == dismissal.penalty.games
      and ban.scope == dismissal.penalty.scope(event.competition)
  }
}

pub fn replay(rules: Rules, events: [Event]) -> Ledger {
  claim result.events == events

  // No dismissal is forgotten or shortened.
  claim every at, event in events { has_ban_for(result.bans, at, event) }

  // The tally, which verdicts are based on, agrees with the ledger.
  claim if tally_after(rules, events) is some(tally) {
    tally.summarizes(result) and every next: Competition { tally.bars(next) == result.bars(next) }
  }

  var ledger = Ledger {}
  for at, event in events {
    invariant ledger.events == events[..at]
    invariant if tally_after(rules, events[..at]) is some(tally) { tally.summarizes(ledger) }

    ledger.record(rules, event)
  }

  ledger
}

pub fn Ledger.bars(self, competition: Competition) -> Bool {
  @bans.any(ban => ban.bars(competition))
}

// Whether a ban that covers this game was still unfinished when it kicked off.
pub fn Ledger.was_barred_from(self, game: Size) -> Bool {
  @bans.any(ban => {
    ban.shown_in < game
      and covers(ban.scope, @events[game].competition)
      and ban.served_by.count(served => served < game) < ban.games
  })
}

// Adds the player's next game.
fn Ledger.record(edit self, rules: Rules, event: Event) {
  claim @events == old @events + [event]
  claim has_ban_for(@bans, (old @events).size, event)
  claim @bans.size >= (old @bans).size and every at, ban in old @bans {
    @bans[at].shown_in == ban.shown_in
      and @bans[at].games == ban.games
      and @bans[at].scope == ban.scope
  }

  claim every tally: Tally {
    if tally.summarizes(old self) and tally.checked_after(rules, event) is some(next) {
      next.summarizes(self)
    }
  }

  game = @events.size
  @events.push(event)
  if event.qualifies
      and not event.appeared
      and next_to_serve(@bans, event.competition) is some(at) {
    @bans[at].served_by.push(game)
  }

  if event.booking.is_warned {
    @warnings = @warnings.plus_one(event.competition)
    if rules.threshold_reached(@warnings, event.competition) is some(threshold) {
      cause = Cause.warnings(@warnings.count(threshold.counted_in), threshold.counted_in)
      @bans.push(new_ban(cause, game, event.competition, threshold.ban))
    }
  }

  if event.booking.dismissal is some(dismissal) {
    @bans.push(new_ban(:dismissal(dismissal.offence), game, event.competition, dismissal.penalty))
  }
}

fn new_ban(cause: Cause, game: Size, competition: Competition, penalty: Penalty) -> Ban {
  Ban { cause, shown_in: game, scope: penalty.scope(competition), games: penalty.games }
}

// A ban that's limited to this competition goes first, since no other competition can serve it.
fn next_to_serve(bans: [Ban], competition: Competition) -> Size? {
  proved require every ban in bans { ban.served_by.size <= ban.games }
  claim if result is some(at) { at < bans.size and bans[at].bars(competition) }
  claim if result is some(at) and bans[at].scope is :both { owed(bans, only(competition)) == 0 }
  claim if result is some(at) { owed(bans, bans[at].scope) > 0 }
  claim if result is none {
    owed(bans, only(competition)) == 0 and owed(bans, :both) == 0
  }

  bans.find_where(ban => ban.bars(competition) and ban.scope is not :both)
    else bans.find_where(ban => ban.bars(competition))
}
