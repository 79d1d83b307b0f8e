// The league's and the cup's servers, which have the same API. README.md describes it.
import tasks
import time { Date }
import web
import zone { LocalTime }
import ./rules { Competition }
import ./season { Filing, Fixture, Game, Player, Report }

const max_calls_at_once = 8
const patience = 30s
const not_filed = "no report has been filed"
const no_answer = "the server stopped answering"

pub type Server { competition: Competition, api: web.Client }

pub fn Server.new(competition: Competition, url: Url, take auth: web.Auth?) -> Server {
  retry = web.Retry { max_attempts: 3 }
  Server { competition, api: web.Client { site: web.site(url), auth, retry } }
}

// A list that everything else depends on couldn't be had.
pub data Unavailable { message: Text }

pub fn Server.players(self) -> List<Player> {
  claim if succeeds { result.all_distinct(player => Text(player.id)) }

  players = @api.get_json<List<Player>>("/players") catch e {
    fail @unavailable("players", e.operator_message())
  }

  if repeated(players.map(player => Text(player.id))) is some(id) {
    fail @unavailable("players", "{id} is listed twice")
  }

  players
}

fn Server.fixtures(self) -> List<Fixture> {
  claim if succeeds { result.all_distinct(fixture => Text(fixture.id)) }

  fixtures = @api.get_json<List<Fixture>>("/fixtures") catch e {
    fail @unavailable("fixtures", e.operator_message())
  }

  if repeated(fixtures.map(fixture => Text(fixture.id))) is some(id) {
    fail @unavailable("fixtures", "{id} is listed twice")
  }

  fixtures
}

// Returns the games up to and including `last_day`, each with its report if one is due.
pub fn Server.games(self, now: LocalTime, last_day: Date) -> List<Game> {
  claim if succeeds {
    any Server.fixtures returned listed {
      result.map(game => game.fixture) == listed.filter(fixture => fixture.kickoff.date <= last_day)
    }
  }

  // A report that's due never passes for one that isn't, however its call ends.
  claim if succeeds {
    every game in result {
      game.competition == @competition
        and (game.filing is :not_due) == not game.fixture.is_report_due(now)
    }
  }

  wanted = @fixtures().filter(fixture => fixture.kickoff.date <= last_day)
  due = wanted.filter(fixture => fixture.is_report_due(now))
  filings = @reports(due.map(fixture => Text(fixture.id)))
  wanted.map(fixture => {
    Game { competition: @competition, fixture, filing: filings.get(fixture.id) else :not_due }
  })
}

// Stops asking once the server has done nothing but fail for a while, so that one that has hung, or
// keeps asking for a wait, doesn't cost a wait for every report of the season.
fn Server.reports(self, ids: [Text]) -> Map<Text, Filing> {
  claim every id: Text { result.has(id) == ids.has(id) }
  claim every _, filing in result { filing is not :not_due }

  var filings = Map.of(ids, id => (id, Filing.missing(no_answer)))
  var last_answered = Clock.monotonic()
  for batch in ids.chunks(max_calls_at_once) {
    answers = tasks.map(batch, id => @report(id))
    for at, filing in answers { filings[batch[at]] = filing }
    if answers.any(filing => filing is :filed(_) or filing == :missing(not_filed)) {
      last_answered = Clock.monotonic()
    } else if Clock.monotonic() - last_answered >= patience {
      break
    }
  }

  filings
}

// A report that can't be fetched or read is as good as missing.
fn Server.report(self, id: Str) -> Filing {
  claim result is not :not_due

  report = @api.get_json<Report>("/reports/{id}") catch e {
    return :missing(match e.cause {
      :missing => not_filed
      :timed_out => no_answer
      else => "the report couldn't be read: {e.operator_message()}"
    })
  }

  :filed(report)
}

fn Server.unavailable(self, list: Str, reason: Str) -> Unavailable {
  Unavailable { message: "can't get the {@competition}'s {list}: {reason}" }
}

fn repeated(ids: [Text]) -> Text? {
  claim (result is none) == ids.all_distinct(id => id)

  var seen = Set<Text>()
  for id in ids {
    if not seen.add(id) { return id }
  }

  none
}
