// A slow, plain version of the program, for a season whose reports are all in and can be trusted.
// It's written from SPEC.md, README.md and NOTES.md, and must share no logic with the real one.
import time { Date }
import zone { LocalTime }
import ./drawn { Drawn, drawn_weekend }
import ./rules { Competition, Penalty, Rules }
import ./season { Card, Game, Player, Registration, Sheet }

// A game's id and a player's.
pub data Outing { game: Text, player: Text }

pub data Truth {
  is_barred: Map<Outing, Bool> = Map(),  // for each player of each weekend team
  played_banned: Set<Outing> = Set(),
  games_owed: Map<Text, Int> = Map(),  // for each player who owes any
}

// `only` is none for a ban that crosses competitions.
data Debt { only: Competition?, left: Int }

pub fn truth_of(drawn: Drawn) -> Truth {
  var truth = Truth {}
  for player in drawn.players { follow(drawn, player, edit truth) }
  truth
}

fn follow(drawn: Drawn, player: Player, edit truth: Truth) {
  var debts = List<Debt>(), warnings = List<Competition>()
  in_order = drawn.games.sorted_by(game => {
    ("{game.fixture.kickoff}", game.competition is :cup, Text(game.fixture.id))
  })

  var kickoff: LocalTime? = none, at_kickoff = List<Debt>()
  for game in in_order {
    if kickoff != game.fixture.kickoff {
      kickoff = game.fixture.kickoff
      at_kickoff = debts
    }

    outing = Outing { game: game.fixture.id, player: player.id }
    is_barred = at_kickoff.any(
      debt => debt.left > 0 and (debt.only else game.competition) == game.competition
    )
    team = team_of(player, game.fixture.kickoff.date)
    is_member = team == game.fixture.home or team == game.fixture.away
    if is_member and is_on_this_weekend(game) { truth.is_barred[outing] = is_barred }
    if is_barred and was_in(game, player) { truth.played_banned.add(outing) }

    is_busy = drawn.games.any(other => {
      other.fixture.kickoff == game.fixture.kickoff and was_in(other, player)
    })

    if is_member and not is_busy and serves(drawn.rules, game, team == game.fixture.home) {
      due = debts.find_where(debt => debt.left > 0 and debt.only == game.competition)
        else debts.find_where(debt => debt.left > 0 and debt.only is none)
      if due is some(at) { debts[at].left -= 1 }
    }

    cards = sheets(game)
      .flat_map(sheet => sheet.cards.filter(card => card.player == player.id))
      .filter(card => not card.overturned)
    for penalty in penalties(drawn.rules, game.competition, cards, edit warnings) {
      only: Competition? = if penalty.crosses { none } else { game.competition }
      debts.push(Debt { only, left: penalty.games })
    }
  }

  owed = debts.sum(debt => debt.left)
  if owed > 0 { truth.games_owed[player.id] = owed }
}

pub fn team_of(player: Player, day: Date) -> Text? {
  var latest: Registration? = none
  for each in player.registrations {
    if (latest?.from else each.from) <= each.from <= day { latest = each }
  }

  (try latest).team
}

fn is_on_this_weekend(game: Game) -> Bool {
  [drawn_weekend().saturday, drawn_weekend().sunday].has(game.fixture.kickoff.date)
    and game.fixture.status is not :postponed | :cancelled | :home_no_show | :away_no_show
}

fn sheets(game: Game) -> List<Sheet> {
  :filed(report) = game.filing else return []
  [report.home, report.away].filter_map(sheet => sheet)
}

fn was_in(game: Game, player: Player) -> Bool {
  sheets(game).any(sheet => {
    sheet.lineup.has(player.id) or sheet.cards.any(card => card.player == player.id)
  })
}

fn serves(rules: Rules, game: Game, is_home: Bool) -> Bool {
  status = game.fixture.status
  is_walkover = if is_home { status is :away_no_show } else { status is :home_no_show }
  status is :played
    or (status is :abandoned and rules.abandoned_games_serve)
    or (is_walkover and rules.walkovers_serve)
}

// What a player's cards in one game bring: at most one ban for warnings, and one for a dismissal.
fn penalties(
  rules: Rules,
  competition: Competition,
  cards: [Card],
  edit warnings: List<Competition>,
) -> List<Penalty> {
  var for_warnings = List<Penalty>(), for_dismissal = List<Penalty>()
  yellows = cards.count(card => card.color is :yellow)
  if yellows == 1 {
    warnings.push(competition)
    for threshold in rules.warnings {
      is_pooled = threshold.counted_in is :both
      if not is_pooled and threshold.counted_in.name != competition.name { continue }
      count = warnings.count(each => is_pooled or each == competition)
      if (List.filled_by(count, n => threshold.at + n * (threshold.then_every else 0))).has(count) {
        for_warnings.push(threshold.ban)
      }
    }
  }

  if yellows > 1 { for_dismissal.push(rules.two_yellows) }
  for card in cards {
    if card.color is :red { for_dismissal.push(rules.red_cards[card.offence else ""]) }
  }

  [for_warnings, for_dismissal].filter_map(choices => {
    choices.max_by(penalty => 2 * penalty.games + if penalty.crosses { 1 } else { 0 })
  })
}
