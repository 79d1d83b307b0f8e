# Who Sits Out Saturday

Fetches fixtures, lineups and cards from a league's server and a cup's, and replays them under the league's own rules. It prints who must sit out the coming weekend and why, who needs checking because a report is missing, and any past game in which a suspended player appeared. It saves nothing, so a late, corrected or overturned report takes effect on the next run.

## Running it
Build it with `stet build`, which writes tmp/main. To try it on the small league in demo/:

    timeout 10 python3 -m http.server 8000 --bind 127.0.0.1 --directory demo >/dev/null 2>&1 &
    sleep 1
    export LEAGUE_URL=http://127.0.0.1:8000/league CUP_URL=http://127.0.0.1:8000/cup
    tmp/main demo/rules.json --today 2027-01-08

That prints [demo/bulletin.txt](demo/bulletin.txt), which begins:

    Weekend of Saturday 9 January 2027

    MUST SIT OUT
      United, Saturday 10:00 against Rovers (league L7)
        Ana Ruiz (p1)
          banned for 3 league or cup games, 2 left: violent conduct in cup C1 on 2026-12-05
            league L3 on 2026-12-12: served
            league L5 on 2026-12-19: not counted, it was postponed

Without `--today` it goes by the machine's clock and time zone, which should be the league's. If a server needs a bearer token, set LEAGUE_TOKEN or CUP_TOKEN.

| Exit code | Meaning |
|-|-|
| 0 | The bulletin was printed. A report that couldn't be fetched or read counts as missing. |
| 1 | The output couldn't be written. |
| 2 | An argument, a setting or the rules file is wrong, or the rules have no ban for a red card's offence. |
| 3 | The register or a list of fixtures couldn't be fetched or read, so there's no bulletin. |

## The rules file
[demo/rules.json](demo/rules.json) is a full example. A ban is written as `{"games": 3, "crosses": true}`, with up to a million games. One that `crosses` applies in both competitions, and games in either serve it. Otherwise it stays in the competition where the card was shown.

| Field | What it gives |
|-|-|
| `warnings` | A list of thresholds. Each gives its `ban` when the yellow cards `counted_in` `"league"`, `"cup"` or `"both"` reach `at`, and again after each `then_every` more, if that's there. |
| `two_yellows` | The ban for two yellow cards in one game. |
| `red_cards` | The ban for each offence. |
| `abandoned_games_serve` | Whether an abandoned game counts toward a ban. |
| `walkovers_serve` | Whether a game counts if the other team didn't come. |

## What the servers send
Both answer these GET requests with JSON, and use the same ids for players and the same names for teams. demo/league and demo/cup have examples.

| Path | The answer |
|-|-|
| `/players`, on the league's server only | A list of `{"id", "name", "registrations"}`. A registration is `{"from": "2027-01-04", "team": "United"}`, and lasts until the next one. A null team means that the player left. |
| `/fixtures` | A list of `{"id", "kickoff", "home", "away", "status"}`. The kickoff is a local time, such as `2027-01-09T10:00`. The status is `scheduled`, `played`, `abandoned`, `postponed`, `cancelled`, `home_no_show` or `away_no_show`. A game that was played and later awarded stays `played`. |
| `/reports/ID` | The fixture's latest report, or 404 if there's none yet. It's `{"home": SHEET, "away": SHEET}`, and a sheet that isn't in yet is left out. |

A sheet is `{"lineup": [player ids], "cards": [cards]}`. A card is `{"player", "color"}`, where the color is `yellow` or `red`. A red card also has an `offence`, and either may have `"overturned": true`. A dismissal for a second yellow is sent as just the two yellow cards.

## What's proved, and what's tested
The proofs run from the servers' answers, once they've been read, to the lines of the bulletin. Each stage is proved by itself, about calls that finish, and the proofs about bans leave out counts that would overflow 64 bits.

From the servers' answers to each player's games:
- Every listed fixture up to the weekend is kept, and they're put in order of kickoff. A report is due just if its game was played or abandoned, or is still scheduled after its kickoff. It's then either filed or missing, and never passed over.
- A player belongs to the team of their latest registration on the day.
- A player's history has every game of that team, and every other whose report names them, once each and in order.
- A player is known to have stayed out just if the sheets that concern them are in, can be trusted, and don't name them.
- A player's cards count even on a doubtful sheet, unless the team has two games at that kickoff. If the sheet could be hiding more cards, whatever they'd come to is allowed for.
- A game qualifies only for a team's own players, and as its status and the rules say. A postponed or cancelled game never does, and nor does one that the team didn't come to.
- Of a player's games with one kickoff, at most one counts as served, and none does if they may have appeared in another.

From cards to bans:
- One yellow card in a game is a warning. Two yellows or a red bring the gravest of their bans, and nothing else is a dismissal.
- An overturned card makes no difference to what a player's other cards in the game come to.
- Each dismissal leads to a ban of its full length, and so does each warning that reaches a threshold, by the gravest that it reaches. A ban is never dropped or shortened.
- Every ban comes from a dismissal or such a warning, and neither brings two.
- A game counts toward a ban only if it came after the card, it qualifies, the ban covers its competition, and the player stayed out. Such a game does count if the player was suspended for it.
- One game never serves two bans.

From bans to the bulletin:
- Each player of a weekend team gets exactly one ruling for each of its games, decided from just those of their games that kicked off earlier. Nobody else gets one. Once the season is fetched, only a red card whose offence isn't in the rules is refused.
- A player who's declared clear isn't suspended, and one who's told to sit out is, whatever the games that are in doubt hold, as long as the rules list any offence in them. This leaves out cards in a game that hasn't kicked off, and a guest who's named only on a missing sheet, since nothing shows that the game was theirs.
- A past appearance is found just if a ban on file covered it, and the same decision says whether that's certain. Every player with an unfinished ban on file is found too.
- The lines for "must sit out", "check" and "clear" name just the players with that ruling, by team and game, and each set is printed with its own heading.

The rest is only tested:
- The stages together. Seasons are drawn at random, with transfers, guests and overturned cards, and compared with a plain model. Then reports are lost, garbled or listed twice, and any answer but "check" has to stay true, except for such a guest.
- That a player is listed for checking *only* if the answer could go either way, given what's known of each game. This is compared with trying every way to fill in the reports. Games with one kickoff are taken as unknown separately, which can list a player needlessly.
- Which weekend is the coming one, and which of two bans with the same scope a game serves.
- Turning lines into text, the reasons that are given, and the bulletin's other sections. The bulletins of drawn seasons are read back, and compared with the rulings and the past appearances.
- Reading the JSON, matching each report to its fixture, and main's passing of one stage's answer to the next. Drawn seasons are fetched from fake servers, and other fakes fail, hang, ask for waits and send damaged reports.

test/large.py runs a league of 2,000 players and 2,000 games, which takes a few seconds.
