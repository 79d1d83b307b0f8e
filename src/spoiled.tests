// Does to a drawn season what servers and volunteers do to a real one.
import random { Rng }
import ./drawn { Drawn, pick, sound_season }
import ./model { team_of }
import ./rules { Competition }
import ./season { Id, Sheet, Side }

const not_filed = "no report has been filed"

pub type Mishap =
  | lost_report
  | lost_sheet
  | blank_lineup
  | mistyped_in_lineup
  | mistyped_on_card
  | left_as_scheduled
  | listed_twice

// Spoils one game. Returns the ids of the players whom NOTES.md doesn't protect from this: a guest
// whose name or card was lost.
pub fn spoil(edit rng: Rng, edit drawn: Drawn, mishap: Mishap) -> List<Id> {
  if drawn.games.is_empty() { return [] }
  at = rng.below(drawn.games.size)
  if mishap is :listed_twice {
    list_twice(edit rng, edit drawn, at)
    return []
  }

  :filed(filed) = drawn.games[at].filing else return []
  var report = filed
  side = pick(edit rng, Side.all)
  guests = guests_of(drawn, at, side)
  edit sheet = if side is :home { report.home } else { report.away }
  unprotected: List<Id> = match mishap {
    :lost_report => {
      everyone = Side.all.flat_map(each => guests_of(drawn, at, each)
        .filter(id => { Side.all.all(other => not is_member(drawn, at, other, id)) }))

      drawn.games[at].filing = :missing(not_filed)
      return everyone
    }
    :lost_sheet => {
      sheet = none
      guests
    }
    :left_as_scheduled => {
      drawn.games[at].fixture.status = :scheduled
      []
    }
    else => if edit sheet is some(kept) { garble(edit rng, edit kept, mishap, guests) } else { [] }
  }

  drawn.games[at].filing = :filed(report)
  unprotected
}

fn is_member(drawn: Drawn, at: Size, side: Side, id: Str) -> Bool {
  fixture = drawn.games[at].fixture
  drawn.players.any(player => {
    player.id == id and team_of(player, fixture.kickoff.date) == fixture.team(side)
  })
}

fn guests_of(drawn: Drawn, at: Size, side: Side) -> List<Id> {
  :filed(report) = drawn.games[at].filing else return []
  sheet = report.sheet(side) else return []
  sheet.names().filter(id => not is_member(drawn, at, side, id))
}

fn garble(edit rng: Rng, edit sheet: Sheet, mishap: Mishap, guests: [Id]) -> List<Id> {
  if mishap is :blank_lineup { sheet.lineup.clear() }
  if mishap is :mistyped_in_lineup and not sheet.lineup.is_empty() {
    sheet.lineup[rng.below(sheet.lineup.size)] = "anna"
  }

  if mishap is :mistyped_on_card and not sheet.cards.is_empty() {
    sheet.cards[rng.below(sheet.cards.size)].player = "anna"
  }

  guests.filter(id => not sheet.names().has(id))
}

// The second listing may be on the other server, and may have no report.
fn list_twice(edit rng: Rng, edit drawn: Drawn, at: Size) {
  var twin = drawn.games[at]
  twin.fixture.id = Id("{pick(edit rng, ["A", "Z"])}{drawn.games.size}")
  twin.competition = pick(edit rng, Competition.all)
  if twin.filing is :filed(_) and rng.chance(0.5) { twin.filing = :missing(not_filed) }
  drawn.games.push(twin)
}

// A season with clashes in its calendar, teams that play themselves, and every kind of mishap.
pub fn messy_season(edit rng: Rng) -> Drawn {
  var drawn = sound_season(edit rng)
  for at in 0..drawn.games.size {
    other = drawn.games[rng.below(drawn.games.size)].fixture
    edit fixture = drawn.games[at].fixture
    if rng.chance(0.2) { fixture.kickoff = other.kickoff }
    if rng.chance(0.02) { fixture.away = fixture.home }
  }

  for _ in 0..rng.below(4) { _ = spoil(edit rng, edit drawn, pick(edit rng, Mishap.all)) }
  drawn
}
