#!/usr/bin/env python3
# Runs the built program on a large league: 100 teams of 20 players, each with 40 games behind it.
# Every team's first reports are missing. That's the hardest case for a player who has stayed out
# ever since, who can only be cleared by trying all that those reports could hold.
import datetime
import http.server
import json
import os
import random
import subprocess
import threading
import time

TEAMS, SQUAD, ROUNDS, MISSING_ROUNDS = 100, 20, 40, 7
LONG_ABSENT, SENT_OFF = 0, 1  # Each team has one of each, by shirt number.
rng = random.Random(1)
offences = {
    f"offence {games} {crosses}": {"games": games, "crosses": crosses}
    for games in (1, 2, 3)
    for crosses in (False, True)
}
rules = {
    "warnings": [{"counted_in": "both", "at": 4, "then_every": 4, "ban": {"games": 1, "crosses": False}}],
    "two_yellows": {"games": 1, "crosses": False},
    "red_cards": offences,
    "abandoned_games_serve": False,
    "walkovers_serve": True,
}


def sheet(team, is_last_round):
    lineup = [f"p{team}-{shirt}" for shirt in range(1, SQUAD) if shirt == SENT_OFF or rng.random() < 0.7]
    cards = [{"player": player, "color": "yellow"} for player in rng.sample(lineup, 2)]
    if is_last_round:
        cards.append({"player": f"p{team}-{SENT_OFF}", "color": "red", "offence": "offence 1 True"})
    return {"lineup": lineup, "cards": cards}


pages = {"/league/fixtures": [], "/cup/fixtures": []}
pages["/league/players"] = [
    {"id": f"p{team}-{shirt}", "name": "Player", "registrations": [{"from": "2020-01-01", "team": f"T{team}"}]}
    for team in range(TEAMS)
    for shirt in range(SQUAD)
]
for week in range(ROUNDS + 1):
    server = "cup" if week % 4 == 1 else "league"
    date = datetime.date(2027, 1, 9) - datetime.timedelta(weeks=ROUNDS - week)
    order = rng.sample(range(TEAMS), TEAMS)
    for home, away in zip(order[::2], order[1::2]):
        game = f"{week}-{home}"
        status = "played" if week < ROUNDS else "scheduled"
        fixture = {"id": game, "kickoff": f"{date}T10:00", "home": f"T{home}", "away": f"T{away}", "status": status}
        pages[f"/{server}/fixtures"].append(fixture)
        if MISSING_ROUNDS <= week < ROUNDS:
            is_last = week == ROUNDS - 1
            pages[f"/{server}/reports/{game}"] = {"home": sheet(home, is_last), "away": sheet(away, is_last)}


class Servers(http.server.BaseHTTPRequestHandler):
    protocol_version = "HTTP/1.1"
    disable_nagle_algorithm = True

    def do_GET(self):
        body = json.dumps(pages.get(self.path)).encode()
        self.send_response(200 if self.path in pages else 404)
        self.send_header("Content-Length", str(len(body)))
        self.end_headers()
        self.wfile.write(body)

    def log_message(self, *_):
        pass


http.server.ThreadingHTTPServer.request_queue_size = 64
server = http.server.ThreadingHTTPServer(("127.0.0.1", int(os.environ["PORT"])), Servers)
threading.Thread(target=server.serve_forever, daemon=True).start()
with open("rules.json", "w") as file:
    json.dump(rules, file)

url = f"http://127.0.0.1:{server.server_port}"
started = time.monotonic()
bulletin = subprocess.run(
    [os.environ["PROGRAM"], "rules.json", "--today", "2027-01-08"],
    env={**os.environ, "LEAGUE_URL": f"{url}/league", "CUP_URL": f"{url}/cup"},
    check=True,
    stdout=subprocess.PIPE,
    text=True,
    timeout=120,
).stdout
print(f"took {time.monotonic() - started:.1f} s")

sections = dict(section.split("\n", 1) for section in bulletin.split("\n\n")[1:])
answers = [sections[heading] for heading in ("MUST SIT OUT", "CHECK BEFORE THEY PLAY", "CLEAR TO PLAY")]
sit_out, _, clear = answers
for team in range(TEAMS):
    assert f"(p{team}-{SENT_OFF})" in sit_out, team
    assert f"(p{team}-{LONG_ABSENT})" in clear, team
    for shirt in range(SQUAD):
        assert sum(answer.count(f"(p{team}-{shirt})") for answer in answers) == 1, (team, shirt)
assert len(sections["REPORTS TO CHASE"].splitlines()) == MISSING_ROUNDS * TEAMS // 2
