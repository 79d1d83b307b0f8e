// Puts a player's bans into words: what each is for, and what every game since has done for it.
import ./history { Entry }
import ./ledger { Ban }
import ./rules { Scope, covers }
import ./season { Season }
import ./weekend { Standing }

table in_words(scope: Scope) -> Str {
  :league => "league"
  :cup    => "cup"
  :both   => "league or cup"
}

// One line that says what the ban is for, and how much of it is left.
pub fn headline(season: Season, standing: Standing, ban: Ban) -> Text {
  cause = match ban.cause {
    :dismissal(offence) => "{offence} in {season.games[standing.past[ban.shown_in].game].label()}"
    :warnings(count, counted_in) => {
      labels = warned_in(season, standing, ban, counted_in).join(", ")
      "{count.with_noun("warning", "warnings")} ({labels})"
    }
  }

  length = "{ban.games} {in_words(ban.scope)} {if ban.games == 1 { "game" } else { "games" }}"
  "banned for {length}, {ban.games_left()} left: {cause}"
}

fn warned_in(season: Season, standing: Standing, ban: Ban, counted_in: Scope) -> List<Text> {
  var labels = List<Text>()
  for at, event in standing.ledger.events[..ban.shown_in + 1] {
    if event.booking.is_warned and covers(counted_in, event.competition) {
      labels.push(season.games[standing.past[at].game].label())
    }
  }

  labels
}

// A line for each of the player's games since the card.
pub fn progress(season: Season, standing: Standing, ban: Ban) -> List<Text> {
  var lines = List<Text>()
  for at in ban.shown_in + 1..standing.past.size {
    label = season.games[standing.past[at].game].label()
    lines.push(
      if ban.served_by.has(at) {
        "{label}: served"
      } else {
        "{label}: not counted, {why_not_served(season, standing, ban, at)}"
      }
    )
  }

  lines
}

fn why_not_served(season: Season, standing: Standing, ban: Ban, at: Size) -> Text {
  entry = standing.past[at]
  if not covers(ban.scope, entry.facts.competition) { return "the ban doesn't cover it" }
  if entry.facts.appeared == true { return "the player appeared" }
  if standing.ledger.bans.any(other => other.served_by.has(at)) { return "it served another ban" }
  if entry.facts.qualifies != false { return uncertainty(season, entry) }
  if not entry.is_own_team { return "it was another team's game" }
  if entry.was_elsewhere { return "the player appeared for another team" }

  match season.games[entry.game].fixture.status {
    :postponed => "it was postponed"
    :cancelled => "it was cancelled"
    :abandoned => "it was abandoned"
    :home_no_show => "the home team didn't come"
    :away_no_show => "the away team didn't come"
    :scheduled | :played => panic("a played game qualifies, and a scheduled one may")
  }
}

// Why an entry's facts aren't all known.
pub fn uncertainty(season: Season, entry: Entry) -> Text {
  (side, doubt) = entry.doubt else return "it hasn't been played yet"
  doubt.describe(season.games[entry.game].fixture.team(side))
}
