// The league's own rules: which cards lead to which bans.
import json { Json }

pub type Competition = league | cup

// One competition, or the two together.
pub type Scope = league | cup | both

pub table covers(scope: Scope, competition: Competition) -> Bool {
  :both   | _       => true
  :league | :league => true
  :cup    | :cup    => true
  _       | _       => false
}

claim every scope: Scope {
  every competition: Competition {
    covers(scope, competition) == (scope is :both or scope.name == competition.name)
  }
}

pub table only(competition: Competition) -> Scope {
  :league => :league
  :cup    => :cup
}

pub type Positive = Int where it >= 1

// The upper limit only keeps the sum of a player's bans from overflowing.
pub type Games = Int where 1 <= it <= 1_000_000

// A ban's length. One that `crosses` applies in both competitions, and either can serve it.
pub data Penalty { games: Games, crosses: Bool }

// Where a penalty applies, if its card was shown in this competition.
pub fn Penalty.scope(self, competition: Competition) -> Scope {
  claim covers(result, competition)
  claim (result is :both) == @crosses

  if @crosses { :both } else { only(competition) }
}

// A ban for reaching `at` warnings, and again for each `then_every` more.
pub data Threshold { counted_in: Scope, at: Positive, then_every: Positive?, ban: Penalty }

pub data Rules {
  warnings: List<Threshold>,
  two_yellows: Penalty,
  red_cards: Map<Text, Penalty>,  // by offence
  abandoned_games_serve: Bool,
  walkovers_serve: Bool,
}

pub Rules is Json

// How many warnings a player has accumulated.
pub data Warnings { league: Int = 0, cup: Int = 0 }

pub fn Warnings.plus_one(self, competition: Competition) -> Warnings {
  match competition {
    :league => Warnings { ..self, league: @league + 1 }
    :cup => Warnings { ..self, cup: @cup + 1 }
  }
}

pub fn Warnings.count(self, scope: Scope) -> Int {
  match scope {
    :league => @league
    :cup => @cup
    :both => @league + @cup
  }
}

fn Threshold.is_reached_at(self, count: Int) -> Bool {
  count == @at or (@then_every is some(step) and count > @at and (count - @at) % step == 0)
}

// Of two penalties, the longer is the graver, and then the one that crosses competitions.
fn Penalty.gravity(self) -> (Int, Bool) { (@games, @crosses) }

// Whether a warning in this competition reaches the threshold, if it makes these totals.
pub spec fn reaches(threshold: Threshold, league: Int, cup: Int, competition: Competition) -> Bool {
  count = match (threshold.counted_in, competition) {
    (:both, _) => league + cup
    (:league, :league) => league
    (:cup, :cup) => cup
    else => return false
  }

  match threshold.then_every {
    none => count == threshold.at
    some(step) => count >= threshold.at and (count - threshold.at) % step == 0
  }
}

// Whether a ban is longer than another, or as long and at least as wide.
pub spec fn is_as_grave(ban: Penalty, other: Penalty) -> Bool {
  ban.games > other.games or (ban.games == other.games and (ban.crosses or not other.crosses))
}

// Returns the gravest threshold that a warning in this competition reaches. `warnings` includes it.
pub fn Rules.threshold_reached(self, warnings: Warnings, competition: Competition) -> Threshold? {
  claim if result is some(chosen) {
    @warnings.has(chosen) and reaches(chosen, warnings.league, warnings.cup, competition)
  }

  claim every threshold in @warnings {
    if reaches(threshold, warnings.league, warnings.cup, competition) {
      result is some(chosen) and is_as_grave(chosen.ban, threshold.ban)
    }
  }

  @warnings
    .filter(threshold => {
      covers(threshold.counted_in, competition)
        and threshold.is_reached_at(warnings.count(threshold.counted_in))
    })
    .max_by(threshold => threshold.ban.gravity())
}

pub data Dismissal { offence: Text, penalty: Penalty }

// What one player's cards in one game come to.
pub data Booking { is_warned: Bool = false, dismissal: Dismissal? = none }

pub spec fn Booking.bans_at_least(self, penalty: Penalty) -> Bool {
  @dismissal is some(given) and is_as_grave(given.penalty, penalty)
}

pub data UnknownOffence { offence: Text }

// Judges the cards that stand against a player in one game. Two yellows are a dismissal, and don't
// accumulate as warnings. A player is sent off only once, so only the gravest dismissal counts.
pub fn Rules.judge(self, yellows: Size, red_offences: [Text]) -> Booking {
  claim fails == any offence in red_offences { not @red_cards.has(offence) }
  claim if succeeds { @could_give(result) }
  claim if succeeds { result.is_warned == (yellows == 1) }

  // Two yellows, and each red card, bring at least their ban.
  claim if succeeds and yellows >= 2 { result.bans_at_least(@two_yellows) }
  claim if succeeds {
    every offence in red_offences {
      @red_cards.get(offence) is some(penalty) and result.bans_at_least(penalty)
    }
  }

  // Nothing else brings a dismissal.
  claim if succeeds and result.dismissal is some(given) {
    (yellows >= 2 and given.penalty == @two_yellows)
      or (red_offences.has(given.offence) and @red_cards.get(given.offence) == given.penalty)
  }

  var dismissal: Dismissal? = if yellows >= 2 { @for_two_yellows() } else { none }
  for offence in red_offences {
    penalty = @red_cards.get(offence) else fail UnknownOffence { offence }
    if dismissal is some(earlier) and earlier.penalty.gravity() >= penalty.gravity() { continue }
    dismissal = Dismissal { offence, penalty }
  }

  Booking { is_warned: yellows == 1, dismissal }
}

fn Rules.for_two_yellows(self) -> Dismissal {
  Dismissal { offence: "two yellow cards", penalty: @two_yellows }
}

// Whether some cards could come to this booking.
pub spec fn Rules.could_give(self, booking: Booking) -> Bool {
  dismissal = booking.dismissal else return true
  @red_cards.get(dismissal.offence) == dismissal.penalty
    or (dismissal == @for_two_yellows() and not booking.is_warned)
}

// Whether more cards could turn one booking into the other. A dismissal can only get graver, and a
// warning is only lost to a second yellow.
pub fn Rules.could_grow(self, from: Booking, to: Booking) -> Bool {
  (if from.dismissal is some(shown) { to.is_dismissed_for(shown.penalty) } else { true })
    and (to.is_warned or not from.is_warned or to.is_dismissed_for(@two_yellows))
}

fn Booking.is_dismissed_for(self, at_least: Penalty) -> Bool {
  @dismissal is some(given) and given.penalty.gravity() >= at_least.gravity()
}

// All that a report could say about one player's cards.
pub fn Rules.possible_bookings(self) -> List<Booking> {
  claim every booking: Booking {
    if @could_give(booking) { result.has(booking) }
  }

  var bookings: List<Booking> = [
    Booking {},
    Booking { is_warned: true },
    Booking { dismissal: @for_two_yellows() },
  ]
  for offence, penalty in @red_cards {
    invariant every booking: Booking {
      if @could_give(booking) and not bookings.has(booking) {
        booking.dismissal is some(red)
          and _rest.has(red.offence)
          and @red_cards.get(red.offence) == red.penalty
      }
    }

    dismissal = Dismissal { offence, penalty }
    bookings.push(Booking { dismissal })
    bookings.push(Booking { is_warned: true, dismissal })
  }

  bookings
}
