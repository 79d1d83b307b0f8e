import ./ledger { replay }
import ./rules { Booking }
import ./samples { sample_rules }

type Conduct = absent | clean | warned | two_yellows | violent
type Steps = List<(Competition, Bool, Conduct)> where it.size <= 30

fn booking_for(conduct: Conduct) -> Booking {
  match conduct {
    :absent | :clean => Booking {}
    :warned => sample_rules().judge(1, [])
    :two_yellows => sample_rules().judge(2, [])
    :violent => sample_rules().judge(0, ["violent conduct"])
  }
}

test "a tally bars a player exactly when the ledger does" (steps: Steps) {
  rules = sample_rules()
  var tally = Tally {}, events = List<Event>(), was_barred = List<Bool>()
  for (competition, qualifies, conduct) in steps {
    appeared = conduct is not :absent
    event = Event { competition, qualifies, appeared, booking: booking_for(conduct) }
    was_barred.push(tally.bars(competition))
    tally = tally.after(rules, event)
    events.push(event)
  }

  ledger = replay(rules, events)
  for game, expected in was_barred { expect ledger.was_barred_from(game) == expected }
  for competition in Competition.all { expect tally.bars(competition) == ledger.bars(competition) }
}
