// A ledger boiled down to the numbers that decide a player's future. Many different pasts come to
// the same tally, which is what makes it cheap to try everything that missing reports could hold.
import ./ledger { Ban, Event, Ledger }
import ./rules { Competition, Penalty, Rules, Scope, Warnings }

// `league`, `cup` and `both` are the games still to serve, for bans of that scope.
pub data Tally { warnings: Warnings = Warnings {}, league: Int = 0, cup: Int = 0, both: Int = 0 }

pub fn Tally.bars(self, competition: Competition) -> Bool {
  @both > 0 or match competition {
    :league => @league > 0
    :cup => @cup > 0
  }
}

// Whether this has the same warnings as the other, and no more to serve in any scope.
pub fn Tally.is_within(self, other: Tally) -> Bool {
  @warnings == other.warnings
    and 0 <= @league <= other.league
    and 0 <= @cup <= other.cup
    and 0 <= @both <= other.both
}

pub fn Tally.after(self, rules: Rules, event: Event) -> Tally {
  var next = self
  if event.qualifies and not event.appeared { next.serve(event.competition) }
  if event.booking.is_warned {
    next.warnings = @warnings.plus_one(event.competition)
    if rules.threshold_reached(next.warnings, event.competition) is some(threshold) {
      next.add(threshold.ban, event.competition)
    }
  }

  if event.booking.dismissal is some(dismissal) { next.add(dismissal.penalty, event.competition) }
  next
}

fn Tally.serve(edit self, competition: Competition) {
  match competition {
    :league if @league > 0 => @league -= 1
    :cup if @cup > 0 => @cup -= 1
    else => if @both > 0 { @both -= 1 }
  }
}

fn Tally.add(edit self, penalty: Penalty, competition: Competition) {
  match penalty.scope(competition) {
    :league => @league += penalty.games
    :cup => @cup += penalty.games
    :both => @both += penalty.games
  }
}

// The tally after these events, or none if a count would overflow.
pub spec fn tally_after(rules: Rules, events: [Event]) -> Tally? {
  last = events.last() else return Tally {}
  before = try tally_after(rules, events[..events.size - 1])
  before.checked_after(rules, last)
}

// To a proof, this is none where `after` would overflow.
pub fn Tally.checked_after(self, rules: Rules, event: Event) -> Tally? { @after(rules, event) }

pub spec fn owed(bans: [Ban], scope: Scope) -> Int {
  bans.sum(ban => if ban.scope == scope { ban.games - ban.served_by.size } else { 0 })
}

pub spec fn Tally.summarizes(self, ledger: Ledger) -> Bool {
  @warnings == ledger.warnings
    and @league == owed(ledger.bans, :league)
    and @cup == owed(ledger.bans, :cup)
    and @both == owed(ledger.bans, :both)
}
