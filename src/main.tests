// These tests run the real main against two fake servers, on a simulated network and clock. Each
// test begins on Monday 2027-03-01 at 09:00 UTC.
import random
import server/scenarios {
  Behavior, CommandResult, FakeResponse, PeerRequest, Peers, checkpoint, peer_address, run_command,
  set_peer, set_peer_behavior, write_file,
}
import ./drawn { Drawn, drawn_weekend, pick, sound_season }
import ./rules { Competition }
import ./samples { rules_json }
import ./spoiled { Mishap, spoil }

with scenarios

// Each page is kept under its server and path, such as "cup/reports/C1".
shared type FakeServers { pages: Map<Text, Text> }

FakeServers is Peers {
  fn respond(self, request: PeerRequest) -> FakeResponse {
    expect request.route[0] == "GET"
    body = @pages.get("{request.peer}/{request.route[1..].join("/")}")
      else return FakeResponse { status: 404 }
    FakeResponse { body }
  }
}

fn FakeServers.publish(edit self, page: Str, body: Str) { @pages[page] = body }

const players = `
  [
    {"id": "p1", "name": "Ana", "registrations": [{"from": "2026-09-01", "team": "Rovers"}]},
    {"id": "p2", "name": "Bo", "registrations": [{"from": "2026-09-01", "team": "Rovers"}]}
  ]
  `

fn fixture(id: Str, date: Str, status: Str) -> Text {
  json.object()
    .put("id", id)
    .put("kickoff", "{date}T10:00")
    .put("home", "Rovers")
    .put("away", "Visitors")
    .put("status", status)
    .finish()
}

fn list(items: [Text]) -> Text { "[{items.join(",")}]" }

const ana_sent_off = `
  {"home": {
    "lineup": ["p1", "p2"],
    "cards": [{"player": "p1", "color": "red", "offence": "violent conduct"}]
  }}
  `
const ana_out = `{"home": {"lineup": ["p2"], "cards": []}}`

// Ana got three games in the cup, and has served two of them in the league.
fn usual_pages() -> Map<Text, Text> {
  league_fixtures = [
    fixture("L1", "2027-02-13", "played"),
    fixture("L2", "2027-02-20", "postponed"),
    fixture("L3", "2027-02-27", "played"),
    fixture("L4", "2027-03-06", "scheduled"),
    fixture("L5", "2027-03-13", "scheduled"),
  ]
  Map.of_pairs([
    ("league/players", players),
    ("league/fixtures", list(league_fixtures)),
    ("league/reports/L1", ana_out),
    ("league/reports/L3", ana_out),
    ("cup/fixtures", list([fixture("C1", "2027-02-06", "played")])),
    ("cup/reports/C1", ana_sent_off),
  ])
}

with Peers = FakeServers { pages: usual_pages() }

fn with_servers(scene: fn()) {
  variables: [Str] = ["LEAGUE_URL={peer_address("league")}", "CUP_URL={peer_address("cup")}"]
  files: [(Str, [u8])] = [("rules.json", rules_json)]
  scenarios.run(main, autostart: false, settings: variables, files: files, scene)
}

// The lines under a heading of the bulletin.
fn under(heading: Str, run: CommandResult) -> Text {
  (_, some(rest)) = run.stdout.cut_text("\n{heading}\n") else return ""
  rest.cut_text("\n\n").0
}

test "a cup ban keeps a player out of the league, and only the reports that are due are fetched" {
  with_servers(() => {
    since = checkpoint()
    run = run_command("rules.json")
    expect run.exit_code == 0 and run.stderr == ""
    expect run.stdout.starts_with("Weekend of Saturday 6 March 2027\n")
    expect under("MUST SIT OUT", run) == """
        Rovers, Saturday 10:00 against Visitors (league L4)
          Ana (p1)
            banned for 3 league or cup games, 1 left: violent conduct in cup C1 on 2027-02-06
              league L1 on 2027-02-13: served
              league L2 on 2027-02-20: not counted, it was postponed
              league L3 on 2027-02-27: served
      """
    expect under("CLEAR TO PLAY", run).ends_with("\n    Bo (p2)\n")
    expect since.outgoing_calls("GET /reports").size == 3
  })
}

test "a card that's overturned after one run is gone from the next" {
  with_servers(() => {
    expect under("MUST SIT OUT", run_command("rules.json")).contains("Ana")

    Peers.publish("cup/reports/C1", ana_sent_off.replace(`"red"`, `"red", "overturned": true`))
    run = run_command("rules.json")
    expect under("CLEAR TO PLAY", run).contains("Ana")
    expect under("OVERTURNED CARDS, NOT COUNTED", run)
      == "  Ana (p1): red card in cup C1 on 2027-02-06"
  })
}

test "a scheduled game's report is missing once its kickoff has passed" {
  with_servers(() => {
    run = run_command("rules.json --today 2027-03-08")
    expect run.stdout.starts_with("Weekend of Saturday 13 March 2027\n")
    expect under("CHECK BEFORE THEY PLAY", run).contains("Ana")
    expect under("REPORTS TO CHASE", run)
      == "  league L4 on 2027-03-06, Rovers v Visitors: no report has been filed"
  })
}

test "today is the date in the local time zone" {
  with_servers(() => {
    expect run_command("TZ=HST10 rules.json").stdout.starts_with("Weekend of Saturday 27 February")
  })
}

test "a report that can't be fetched or read doesn't clear anyone whom it could ban" {
  behavior = each(
    Behavior { response: :status(404) },
    Behavior { response: :status(500) },
    Behavior { response: :status(401) },
    Behavior { response: :stall },
    Behavior { response: :drop },
    Behavior { body: "<html>" },
    Behavior { body: `{}` },
    Behavior { body: ana_sent_off[..50] },
  )
  with_servers(() => {
    set_peer_behavior("cup", Behavior { ..behavior, path: "/reports" })
    run = run_command("rules.json")
    expect run.exit_code == 0 and under("CLEAR TO PLAY", run) == ""
    expect under("CHECK BEFORE THEY PLAY", run).contains("No ban on file: Ana (p1), Bo (p2)")
    expect under("REPORTS TO CHASE", run).starts_with("  cup C1 on 2027-02-06")
  })
}

fn publish_cup_ties(count: Size) {
  ties = List.filled_by(count, n => fixture("C{n}", "2027-02-06", "played"))
  Peers.publish("cup/fixtures", list(ties))
}

test "a server that hangs isn't waited for once for each report" {
  with_servers(() => {
    publish_cup_ties(200)
    set_peer_behavior("cup", Behavior { path: "/reports", response: :stall })
    start = Clock.now()
    run = run_command("rules.json")
    expect Clock.now() - start < 2m
    expect run.exit_code == 0 and under("CLEAR TO PLAY", run) == ""
    expect under("REPORTS TO CHASE", run).lines().size == 200
  })
}

test "a server that keeps asking for a wait isn't waited for once for each report" {
  with_servers(() => {
    publish_cup_ties(200)
    busy = Behavior { path: "/reports", response: :status(503), headers: [("retry-after", "10")] }
    set_peer_behavior("cup", busy)
    start = Clock.now()
    run = run_command("rules.json")
    expect Clock.now() - start < 2m
    expect run.exit_code == 0 and under("REPORTS TO CHASE", run).lines().size == 200
  })
}

type Seconds = Int where 0 <= it <= 12
type Refusal = stall | drop | garbled | broken | too_many | unavailable | gateway_timeout

test "however slowly a server fails to give its reports, the bulletin isn't long in coming" (
  refusal: Refusal,
  delay: Seconds,
  retry_after: Seconds,
) {
  response: scenarios.PeerResponse = match refusal {
    :stall => :stall
    :drop => :drop
    :garbled => :ok
    :broken => :status(500)
    :too_many => :status(429)
    :unavailable => :status(503)
    :gateway_timeout => :status(504)
  }

  with_servers(() => {
    publish_cup_ties(200)
    for n in 0..200 { Peers.publish("cup/reports/C{n}", "<html>") }
    set_peer_behavior("cup", Behavior {
      path: "/reports",
      response,
      headers: [("retry-after", "{retry_after}")],
      delay: Duration.from_seconds(delay),
    })

    start = Clock.now()
    run = run_command("rules.json")
    expect Clock.now() - start < 2m
    expect run.exit_code == 0 and under("CLEAR TO PLAY", run) == ""
  })
}

test "a server that's slow, but answers, is asked for every report" {
  with_servers(() => {
    publish_cup_ties(80)
    if each(false, true) {
      for n in 0..80 { Peers.publish("cup/reports/C{n}", ana_out) }
    }

    set_peer_behavior("cup", Behavior { path: "/reports", response: :slow(9s) })
    since = checkpoint()
    expect run_command("rules.json").exit_code == 0
    expect since.outgoing_calls("GET /reports").size == 80 + 2  // The league has two.
  })
}

test "reports that are merely late don't stop the others from being fetched" {
  with_servers(() => {
    late = List.filled_by(40, n => fixture("late{n}", "2027-01-09", "played"))
    Peers.publish("cup/fixtures", list(late + [fixture("C1", "2027-02-06", "played")]))
    expect under("MUST SIT OUT", run_command("rules.json")).contains("Ana")
  })
}

test "whatever fails, a suspended player is never declared clear" {
  with_servers(() => {
    run = simulate(() => run_command("rules.json"))
    expect not under("CLEAR TO PLAY", run).contains("Ana")
    if run.exit_code == 0 {
      expect (under("MUST SIT OUT", run) + under("CHECK BEFORE THEY PLAY", run)).contains("Ana")
    }
  })
}

test "without the register or a list of fixtures, there's no bulletin" {
  (server, list_name) = each(("league", "players"), ("league", "fixtures"), ("cup", "fixtures"))
  response = each<scenarios.PeerResponse>(:status(404), :status(503), :stall)
  with_servers(() => {
    set_peer_behavior(server, Behavior { path: "/{list_name}", response })
    run = run_command("rules.json")
    expect run.exit_code == 3 and run.stdout == ""
    expect run.stderr.contains("sits-out: can't get the {server}'s {list_name}: ")
  })
}

test "a fixture or a player that's listed twice is refused" {
  with_servers(() => {
    tie = fixture("C1", "2027-02-06", "played")
    Peers.publish("cup/fixtures", list([tie, tie]))
    expect run_command("rules.json") == CommandResult {
      exit_code: 3,
      stderr: "sits-out: can't get the cup's fixtures: C1 is listed twice\n",
    }

    Peers.publish("cup/fixtures", "[]")
    Peers.publish("league/players", players.replace("p2", "p1"))
    expect run_command("rules.json").stderr.ends_with("players: p1 is listed twice\n")
  })
}

test "each token goes only to its own server" {
  with_servers(() => {
    since = checkpoint()
    expect run_command("LEAGUE_TOKEN=for-league CUP_TOKEN=for-cup rules.json").exit_code == 0
    for (path, own, other) in [
      ("/players", "for-league", "for-cup"),
      ("/reports/C1", "for-cup", "for-league"),
    ] {
      calls = since.outgoing_calls("GET {path}")
      expect calls.size == 1 and calls[0].contains("Bearer {own}") and not calls[0].contains(other)
    }
  })
}

test "an offence that the rules don't list stops the run" {
  with_servers(() => {
    Peers.publish("cup/reports/C1", ana_sent_off.replace("violent conduct", "biting"))
    expect run_command("rules.json") == CommandResult {
      exit_code: 2,
      stderr: "sits-out: the rules have no ban for \"biting\", a red card in cup C1 on 2027-02-06\n",
    }
  })
}

test "a bad command line, setting or rules file exits with 2" {
  (arguments, complaint) = each(
    ("", "RULES"),
    ("nowhere.json", "can't read the rules"),
    ("broken.json", "the rules aren't valid"),
    ("rules.json --today 2027-02-30", "--today"),
    ("rules.json --today 9999-12-31", "off the calendar"),
    ("CUP_URL= rules.json", "CUP_URL"),
    ("LEAGUE_URL=league rules.json", "LEAGUE_URL"),
  )
  with_servers(() => {
    write_file("broken.json", `{"warnings": []}`)
    run = run_command(arguments)
    expect run.exit_code == 2 and run.stdout == "" and run.stderr.contains(complaint)
  })
}

fn publish_season(drawn: Drawn) {
  write_file("rules.json", json.encode(drawn.rules))
  Peers.publish("league/players", json.encode(drawn.players))
  for competition in Competition.all {
    games = drawn.games.filter(game => game.competition == competition)
    Peers.publish("{competition}/fixtures", json.encode(games.map(game => game.fixture)))
    for game in games {
      :filed(report) = game.filing else continue
      Peers.publish("{competition}/reports/{game.fixture.id}", json.encode(report))
    }
  }
}

// The other tests of drawn seasons start from a Season, so this covers the step before that.
test "a drawn season gives the same bulletin when it's fetched from the servers" (seed: u64) {
  var rng = random.new(seed)
  var drawn = sound_season(edit rng)
  for _ in 0..rng.below(3) {
    _ = spoil(edit rng, edit drawn, pick(edit rng, [
      Mishap.lost_report,
      :lost_sheet,
      :listed_twice,
    ]))
  }

  with_servers(() => {
    publish_season(drawn)
    expect run_command("rules.json --today 2027-01-10") == CommandResult {
      exit_code: 0,
      stdout: bulletin.write(drawn.season(), drawn_weekend(), drawn.findings()),
    }
  })
}
