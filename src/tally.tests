import ./ledger { replay }
import ./rules { Booking }
import ./samples { sample_rules }

type Conduct = absent | clean | warned | two_yellows | violent
type Steps = List<(Competition, Bool, Conduct)> where it.size <= 30

fn booking_for(conduct: Conduct) -> Booking {
  match conduct {
    :absent | :clean => Booking {}
    :warned => sample_rules().judge(1, [])
    :two_yellows => sample_rules().judge(2, [])
    :violent => sample_rules().judge(0, ["violent conduct"])
  }
}

test "a tally bars a player exactly when the ledger does" (steps: Steps) {
  rules = sample_rules()
  var tally = Tally {}, events = List<Event>()
  for (competition, qualifies, conduct) in steps {
    appeared = conduct is not :absent
    event = Event { competition, qualifies, appeared, booking: booking_for(conduct) }
    tally = tally.after(rules, event)
    events.push(event)

    ledger = replay(rules, events)
    for next in Competition.all { expect tally.bars(next) == ledger.bars(next) }
  }
}
