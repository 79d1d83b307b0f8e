// sits-out RULES [--today DATE]
//
// Prints who must sit out the coming weekend. LEAGUE_URL and CUP_URL say where the two servers are,
// and LEAGUE_TOKEN and CUP_TOKEN are their tokens, if they need any.
import cli
import io
import json
import settings
import system
import tasks
import time { Date, TimeOfDay }
import web
import zone { LocalTime }
import ./bulletin
import ./rules { Rules }
import ./season { Season }
import ./servers { Server }
import ./weekend { Weekend, find }

// Prints who must sit out the coming weekend, from the servers at LEAGUE_URL and CUP_URL.
data Options {
  rules: cli.File,  // the league's rules, as JSON
  today: Date?,     // take this as today's date, such as 2027-01-08
}

Options is cli.Cli { rules as "RULES", today as "--today DATE" }

// Each case holds the message for the user.
type Failure = bad_setup(Text) | unavailable(Text) | output_lost(Text)

fn read_rules(path: Path) -> Rules {
  text = io.read(path) catch e {
    fail Failure.bad_setup("can't read the rules: {e.unquoted()}")
  }

  json.decode_strict<Rules>(text) catch e { fail Failure.bad_setup("the rules aren't valid: {e}") }
}

fn local_now(today: Date?) -> LocalTime {
  if today is some(date) {
    return LocalTime { date, time: TimeOfDay { hour: 0, minute: 0, second: 0, ms: 0 } }
  }

  here = zone.local(system.time_zone()) catch e { fail Failure.bad_setup("{e}") }
  here.to_local(Clock.now())
}

fn league_server() -> Server {
  url = settings.url("LEAGUE_URL") else fail settings.invalid("LEAGUE_URL", "isn't set")
  auth = if settings.has("LEAGUE_TOKEN") { web.bearer_from_env("LEAGUE_TOKEN", url) } else { none }
  Server.new(:league, url, auth)
}

fn cup_server() -> Server {
  url = settings.url("CUP_URL") else fail settings.invalid("CUP_URL", "isn't set")
  auth = if settings.has("CUP_TOKEN") { web.bearer_from_env("CUP_TOKEN", url) } else { none }
  Server.new(:cup, url, auth)
}

// Without the register or either list of fixtures, there's no telling even which reports are
// missing, so this fails and nobody is declared clear.
fn fetch_season(now: LocalTime, weekend: Weekend) -> Season {
  (league, cup) = (league_server(), cup_server()) catch e { fail Failure.bad_setup("{e}") }
  (players, league_games, cup_games) = tasks.all(
    () => league.players(),
    () => league.games(now, weekend.sunday),
    () => cup.games(now, weekend.sunday),
  ) catch e {
    fail Failure.unavailable(e.message)
  }

  Season.new(players, league_games + cup_games)
}

fn run(options: Options) {
  rules = read_rules(options.rules.path())
  now = local_now(options.today)
  weekend = Weekend.coming(now.date) else fail Failure.bad_setup("that weekend is off the calendar")
  season = fetch_season(now, weekend)
  findings = find(rules, season, weekend) catch card {
    fail Failure.bad_setup(
      "the rules have no ban for \"{card.offence}\", a red card in {card.game}"
    )
  }

  io.write_stdout(bulletin.write(season, weekend, findings)) catch e {
    fail Failure.output_lost("the output was lost: {e.unquoted()}")
  }
}

fn main() -> u8 {
  options = cli.read<Options>("sits-out") catch e { return cli.report(e) }
  run(options) catch failure {
    (code, message): (u8, Text) = match failure {
      :output_lost(text) => (1, text)
      :bad_setup(text) => (2, text)
      :unavailable(text) => (3, text)
    }

    return io.report(code, "sits-out: {system.unquoted_line(message)}")
  }

  0
}
