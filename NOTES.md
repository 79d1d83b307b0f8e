# Notes

## Open questions
SPEC.md leaves these open. Each says what the program does until the owner decides.
- **What do the servers send?** SPEC.md names no API, so README.md defines one. The league's server also keeps the register of players and their transfers.
- **Does a missing report put the whole team in doubt?** Yes. It could hold a red card for anyone who was registered with either team, so they're all listed for checking until it arrives, or until they've sat out enough games to serve whatever it could hold. It isn't supposed to hold a guest from another team, so rules 3 and 4 don't cover a guest who's named only on a missing sheet.
- **Should a player be clear while an earlier game is still to be played?** They are. A game that hasn't kicked off is supposed to bring no cards, so a run on Monday can't know of Wednesday's. The alternative is to list the whole team for checking.
- **Should a report count if the team's other game at that kickoff has none?** It doesn't, since the two may be one game listed twice. So if a league fixture is left `scheduled` after a cup tie took its place, a player who was sent off in the tie is only listed for checking, with "no ban on file", until the fixture is marked postponed. Believing the report could ban someone in the wrong competition.
- **Can a game that's postponed, cancelled or a walkover have cards?** No, and its report isn't fetched. If a server marks an abandoned game as `postponed` for a replay, its red cards are missed without warning.
- **Is every kickoff a real time?** It's taken to be, and a date alone is read as midnight. Games with one kickoff are simultaneous, so if a tournament lists a day's games at one time, a red card in the first doesn't keep a player out of the second.
- **What if the cup spells a team's name differently?** It's taken for an outside team. Cards on its sheets count, but its games serve no bans and its missing reports put nobody in doubt. The only warning is "not checked", on a weekend when it plays.
- **Can a fixture be listed before its teams or its date are known?** Not with nulls. That stops the run with exit code 3, even if it's after the weekend. A placeholder such as "Winner of C1" works.
- **Was it an offence to play under a ban that was later overturned?** No. An overturned card is treated as never shown, though it's still a sign that the player was there.
- **Which ban does a game serve, if it could serve two?** One that's limited to the game's competition, since no other competition can serve that, and otherwise the oldest.
- **Do warnings expire, and do bans carry over from last season?** Everything that the servers list is one season. Nothing expires in it, and nothing from before it is known.

## What must always hold
1. A game counts toward a ban only if it came after the card, it qualifies under the rules, the ban covers its competition, and the player stayed out.
2. One game never serves two bans.
3. Nobody is declared clear if a missing report could mean that they're suspended.
4. Nobody is told to sit out, or accused of playing while suspended, if a missing report could mean that they weren't.
5. A ban ends only by being served. Changing teams doesn't shake it off.
6. An overturned card costs a player nothing.

## Other rules
- The weekend is Saturday and Sunday. On those days it's the one that's under way. Fixtures after it are ignored.
- `--today` means the start of that day. A later game that's marked `played` or `abandoned` still counts, with its report. One that's still `scheduled` is taken not to have kicked off, even if it has a report.
- A fixture that's still `scheduled` after its kickoff is taken to have a missing report. If it has a report, the lineups and cards count, but it isn't certain to serve a ban until its status changes.
- A game that hasn't kicked off may or may not serve a ban. So a player with one game left and two this weekend sits out the first, and is listed for checking for the second.
- Two yellows in a game don't accumulate as warnings. One yellow before a straight red does.
- A player is dismissed at most once in a game, and a warning reaches at most one threshold. The longest ban applies, and of equal ones, one that crosses competitions.
- Cards in an abandoned game stand.
- Warnings follow a player to a new team, as bans do. Only the games of the team that the player belongs to on the day can serve a ban.
- Of two registrations with the same date, the one that's listed later wins.
- A player who's in a lineup or was shown a card has appeared. That includes appearing as another team's guest, where cards count too. Their own team's game with the same kickoff then serves nothing.
- Of two games with one kickoff, neither comes before the other. A card or an absence in one doesn't change whether the player could play in the other.
- A game isn't certain to serve a ban if the player had another at the same kickoff that they may have appeared in, or that might serve one too. So a walkover that's listed twice leads to checking, and doesn't count double.
- A sheet doesn't show that anyone stayed out if its lineup is empty, or if it names an id that isn't in the register, even on an overturned card.
- If a lineup is empty, or a card that stands is for an id that isn't in the register, the cards on the sheet count, but any of the team's players may have had more.
- If one team has two games at the same kickoff, and a report is due for each, both reports count as missing for that team, since they may be one game listed twice. That's so even if only one has been filed.
- A doubt about a sheet applies to that team's players and to any guest whom it names, even if the sheet counts as missing.
- A fixture's or a player's id that a server lists twice stops the run, with exit code 3.
- Players who aren't in the register aren't tracked. A team that plays this weekend with none registered is listed as not checked.
- A past appearance is listed if a ban on file covered it, with a caveat, and the games that are in doubt, if they could change that. It isn't listed on the strength of a card that a missing report might hold.
- A player who's listed for checking is shown all of their earlier games that are in doubt, though not all of them may matter.
- An outside team's sheet is listed among the reports to chase only if it names a registered player.
- A call is tried up to three times. Once a server has gone 30 seconds without giving a report or saying that there's none, the rest of its reports count as missing.
