// The league's and the cup's servers, which have the same API. README.md describes it.
import tasks
import time { Date }
import web
import zone { LocalTime }
import ./rules { Competition }
import ./season { Filing, Fixture, Game, Player, Report }

const max_calls_at_once = 8

pub type Server { competition: Competition, api: web.Client }

pub fn Server.new(competition: Competition, url: Url, take auth: web.Auth?) -> Server {
  retry = web.Retry { max_attempts: 3 }
  Server { competition, api: web.Client { site: web.site(url), auth, retry } }
}

// A list that everything else depends on couldn't be had.
pub data Unavailable { message: Text }

pub fn Server.players(self) -> List<Player> {
  players = @api.get_json<List<Player>>("/players") catch e {
    fail @unavailable("players", e.operator_message())
  }

  if repeated(players.map(player => Text(player.id))) is some(id) {
    fail @unavailable("players", "{id} is listed twice")
  }

  players
}

// Returns the games up to and including `last_day`, each with its report if one is due.
pub fn Server.games(self, now: LocalTime, last_day: Date) -> List<Game> {
  fixtures = @api.get_json<List<Fixture>>("/fixtures") catch e {
    fail @unavailable("fixtures", e.operator_message())
  }

  if repeated(fixtures.map(fixture => Text(fixture.id))) is some(id) {
    fail @unavailable("fixtures", "{id} is listed twice")
  }

  wanted = fixtures.filter(fixture => fixture.kickoff.date <= last_day)
  tasks.map(wanted, max_tasks: max_calls_at_once, fixture => {
    filing: Filing = if fixture.is_report_due(now) { @report(fixture.id) } else { :not_due }
    Game { competition: @competition, fixture, filing }
  })
}

// A report that can't be fetched or read is as good as missing.
fn Server.report(self, id: Str) -> Filing {
  report = @api.get_json<Report>("/reports/{id}") catch e {
    if e.cause is :missing { return :missing("no report has been filed") }
    return :missing("the report couldn't be read: {e.operator_message()}")
  }

  :filed(report)
}

fn Server.unavailable(self, list: Str, reason: Str) -> Unavailable {
  Unavailable { message: "can't get the {@competition}'s {list}: {reason}" }
}

fn repeated(ids: [Text]) -> Text? {
  var seen = Set<Text>()
  for id in ids {
    if not seen.add(id) { return id }
  }

  none
}
