import ./samples { game, player, reported, yellow }
import ./season { Card }

fn first_evidence(games: [Game], side: Side = :home) -> Evidence {
  evidence(Season.new([player("ana", [(1, "Rovers")])], games), 0, side)
}

test "there's no doubt about a full sheet, or a game that has no report due" {
  expect first_evidence([reported(2, "Rovers", ["ana"], [yellow("ana")])]).doubt is none
  expect first_evidence([game(2, "Rovers", :postponed)]) == Evidence {}
}

test "a report can be missing in whole or in part" {
  expect first_evidence([game(2, "Rovers", :played, :missing("late"))]).doubt == :no_report("late")
  expect first_evidence([reported(2, "Rovers", ["ana"])], :away).doubt == :no_sheet
  expect first_evidence([reported(2, "Rovers", [])]).doubt == :no_lineup
}

test "an id that isn't in the register could be anyone's" {
  expect first_evidence([reported(2, "Rovers", ["anna"])]).doubt == :unregistered_in_lineup("anna")
  expect first_evidence([reported(2, "Rovers", ["ana"], [yellow("anna")])]).doubt
    == :unregistered_card("anna")

  overturned = Card { ..yellow("anna"), overturned: true }
  expect first_evidence([reported(2, "Rovers", ["ana"], [overturned])]).doubt
    == :unregistered_overturned_card("anna")
}

test "a report doesn't settle whether a scheduled game was finished" {
  var lagging = reported(2, "Rovers", ["ana"])
  lagging.fixture.status = :scheduled
  expect first_evidence([lagging]).doubt == :not_marked_played
}

test "a game that both servers report is set aside" {
  league = reported(2, "Rovers", ["ana"])
  expect first_evidence([league, Game { ..league, competition: :cup }])
    == Evidence { doubt: :double_booked("cup Rovers2 on 2027-01-02") }

  gave_way = Game { ..game(2, "Rovers", :postponed), competition: :cup }
  expect first_evidence([league, gave_way]).doubt is none
}
