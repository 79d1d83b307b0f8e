// Why a tally and the ledger that it summarizes bar a player from the same games.
part of ledger

proof fn tally_bars_alike(ledger: Ledger) {
  claim every tally: Tally {
    every competition: Competition {
      if tally.summarizes(ledger) {
        tally.bars(competition) == was_barred(ledger.bans, ledger.events.size, competition)
      }
    }
  }
}
