import random
import ./drawn { Drawn, pick, sound_season }
import ./model { Outing, truth_of }
import ./samples { game, january, player, red, reported, sample_rules, yellow }
import ./season { Card, Game }
import ./spoiled { Mishap, messy_season, spoil }

fn findings_for(games: [Game]) -> Findings {
  season = Season.new([player("bo", [(1, "Rovers")]), player("ana", [(1, "Rovers")])], games)
  find(sample_rules(), season, Weekend { saturday: january(23), sunday: january(24) })
}

fn summary(rulings: [Ruling]) -> Text {
  rulings.map(ruling => "{ruling.entry.game} {ruling.standing.player} {ruling.verdict}").join(", ")
}

fn sent_off(day: Int) -> Game {
  reported(day, "Rovers", ["ana", "bo"], [red("ana", "denying a goal")])
}

test "from Monday to Sunday, the coming weekend is that week's" {
  expect Weekend.coming(january(each(4..=10)))
    == Weekend { saturday: january(9), sunday: january(10) }
  expect Weekend.coming(january(11))?.saturday == january(16)
}

test "each player gets a ruling for each weekend game" {
  findings =
    findings_for([sent_off(2), game(23, "Rovers", :scheduled), game(30, "Rovers", :scheduled)])
  expect summary(findings.rulings) == "1 ana sit_out, 1 bo clear"
}

test "a game that's been called off needs no ruling, and the ban waits" {
  findings = findings_for([sent_off(2), game(23, "Rovers", :postponed)])
  expect findings.rulings.is_empty() and findings.banned.map(each => each.player) == ["ana"]
}

test "a game that's still to be played may or may not serve a ban" {
  findings =
    findings_for([sent_off(2), game(23, "Rovers", :scheduled), game(24, "Rovers", :scheduled)])
  expect summary(findings.rulings) == "1 ana sit_out, 1 bo clear, 2 ana check, 2 bo clear"
}

test "a ban keeps a player out of both games that are listed for one kickoff" {
  last_game_left = [
    reported(2, "Rovers", ["ana"], [red("ana", "violent conduct")]),
    reported(3, "Rovers", ["bo"]),
    reported(4, "Rovers", ["bo"]),
  ]
  fixture = game(23, "Rovers", :scheduled)
  findings = findings_for(last_game_left + [fixture, Game { ..fixture, competition: :cup }])
  expect summary(findings.rulings) == "3 ana sit_out, 3 bo clear, 4 ana sit_out, 4 bo clear"
}

test "a card doesn't make an offence of a game that kicked off at the same time" {
  other_team = each("Athletic", "United")
  expect findings_for([sent_off(2), reported(2, other_team, ["ana"])]).appearances.is_empty()
}

test "a league ban leaves a player free for the cup" {
  cup_tie = Game { ..game(23, "Rovers", :scheduled), competition: :cup }
  findings = findings_for([sent_off(2), cup_tie])
  expect summary(findings.rulings) == "1 ana clear, 1 bo clear" and findings.banned.size == 1
}

test "appearing under a ban is found, even after the ban is served" {
  findings = findings_for([
    sent_off(2),
    reported(9, "Rovers", ["ana", "bo"]),
    reported(16, "Rovers", ["bo"]),
    reported(17, "Rovers", ["ana", "bo"]),
  ])
  expect summary(findings.appearances) == "1 ana sit_out" and findings.banned.is_empty()
}

test "an appearance isn't certain to be an offence if a missing report could have served the ban" {
  findings = findings_for([
    sent_off(2),
    game(9, "Rovers", :played, :missing("late")),
    reported(16, "Rovers", ["ana", "bo"]),
  ])
  expect summary(findings.appearances) == "2 ana check"
}

test "a third warning brings its ban, though the sheet has a card for an unregistered teammate" {
  findings = findings_for([
    reported(2, "Rovers", ["ana"], [yellow("ana")]),
    reported(3, "Rovers", ["ana"], [yellow("ana")]),
    reported(4, "Rovers", ["ana", "newcomer"], [yellow("ana"), yellow("newcomer")]),
    reported(9, "Rovers", ["ana"]),
    game(23, "Rovers", :scheduled),
  ])
  expect summary(findings.appearances) == "3 ana sit_out"
  expect summary(findings.rulings) == "4 ana sit_out, 4 bo check"
}

test "a red card on the opponents' sheet brings its ban, though the team's own is missing" {
  var away = reported(2, "United", ["bo"], [red("ana", "denying a goal")])
  away.fixture.away = "Rovers"
  expect summary(findings_for([away, reported(9, "Rovers", ["ana"])]).appearances)
    == "1 ana sit_out"
}

test "appearing after a card that was overturned is no offence" {
  card = Card { ..red("ana", "violent conduct"), overturned: true }
  findings = findings_for([reported(2, "Rovers", ["ana"], [card]), reported(9, "Rovers", ["ana"])])
  expect findings.appearances.is_empty() and findings.banned.is_empty()
}

// ## Whole seasons, drawn at random

const seasons_per_seed = 10

fn verdicts(drawn: Drawn, rulings: [Ruling]) -> Map<Outing, Verdict> {
  season = drawn.season()
  by_outing = Map.of(rulings, ruling => {
    game = season.games[ruling.entry.game].fixture.id
    (Outing { game, player: ruling.standing.player }, ruling.verdict)
  })

  expect by_outing.size == rulings.size
  by_outing
}

fn verdict_for(is_barred: Bool) -> Verdict {
  if is_barred { :sit_out } else { :clear }
}

test "with every report in, the findings are those of a plain model" (seed: u64) {
  var rng = random.new(seed)
  for _ in 0..seasons_per_seed {
    drawn = sound_season(edit rng)
    (findings, truth) = (drawn.findings(), truth_of(drawn))
    expect verdicts(drawn, findings.rulings)
      == Map.of_pairs(truth.is_barred.map((outing, is_barred) => (outing, verdict_for(is_barred))))
    expect verdicts(drawn, findings.appearances)
      == Map.of_pairs(truth.played_banned.map(outing => (outing, Verdict.sit_out)))
    expect Map.of(findings.banned, each => {
      (each.player, each.ledger.bans.sum(ban => ban.games_left()))
    }) == truth.games_owed
  }
}

test "whoever is clear, told to sit out or accused was so before a report was lost" (seed: u64) {
  var rng = random.new(seed)
  for _ in 0..seasons_per_seed {
    whole = messy_season(edit rng)
    var drawn = copy whole
    guests = spoil(edit rng, edit drawn, pick(edit rng, [Mishap.lost_report, :lost_sheet]))
    (with_it, without) = (whole.findings(), drawn.findings())
    expect Set.of(verdicts(drawn, without.rulings).keys())
      == Set.of(verdicts(whole, with_it.rulings).keys())
    for (before, after) in [
      (with_it.rulings, without.rulings),
      (with_it.appearances, without.appearances),
    ] {
      earlier = verdicts(whole, before)
      for outing, verdict in verdicts(drawn, after) {
        if verdict is :check or guests.any(id => id == outing.player) { continue }
        expect (outing, earlier.get(outing)) == (outing, some(verdict))
      }
    }
  }
}

test "whatever happens to the reports, an answer other than checking is the truth" (seed: u64) {
  var rng = random.new(seed)
  for _ in 0..seasons_per_seed {
    var drawn = sound_season(edit rng)
    truth = truth_of(drawn)
    var unprotected = Set<Text>()
    for _ in 0..=rng.below(3) {
      for id in spoil(edit rng, edit drawn, pick(edit rng, Mishap.all)) { unprotected.add(id) }
    }

    findings = drawn.findings()
    rulings = verdicts(drawn, findings.rulings)
    for outing, is_barred in truth.is_barred {
      if unprotected.has(outing.player) or rulings[outing] is :check { continue }
      expect (outing, rulings[outing]) == (outing, verdict_for(is_barred))
    }

    for outing, verdict in verdicts(drawn, findings.appearances) {
      if unprotected.has(outing.player) or verdict is :check { continue }
      expect verdict is :sit_out and truth.played_banned.has(outing)
    }
  }
}

// The two tests above would pass on seasons in which a doubt always led to checking.
test "spoiled seasons often give each answer to a player who has a game in doubt" {
  var rng = random.new(1), answers = Map<Verdict, Int>()
  for _ in 0..500 {
    var drawn = sound_season(edit rng)
    _ = spoil(edit rng, edit drawn, :lost_report)
    for ruling in drawn.findings().rulings {
      if ruling.standing.past.any(entry => entry.doubt is not none) {
        answers.increment(ruling.verdict)
      }
    }
  }

  for verdict in Verdict.all { expect (answers.get(verdict) else 0) >= 30 }
}
