# Notes

## Open questions
SPEC.md leaves these open. Each says what the program does until the owner decides.
- **What do the servers send?** SPEC.md names no API, so README.md defines one. The league's server also keeps the register of players and their transfers.
- **Does a missing report put the whole team in doubt?** Yes. It could hold a red card for anyone who was registered with either team, so they're all listed for checking until it arrives, or until they've sat out enough games to serve whatever it could hold. It isn't supposed to hold a guest from another team.
- **Was it an offence to play under a ban that was later overturned?** No. An overturned card is treated as never shown.
- **Which ban does a game serve, if it could serve two?** One that's limited to the game's competition, since no other competition can serve that, and otherwise the oldest.
- **Do warnings expire, and do bans carry over from last season?** Everything that the servers list is one season. Nothing expires in it, and nothing from before it is known.

## What must always hold
1. A game counts toward a ban only if it came after the card, it qualifies under the rules, the ban covers its competition, and the player stayed out.
2. One game never serves two bans.
3. Nobody is declared clear if a missing report could mean that they're suspended.
4. Nobody is told to sit out, or accused of playing while suspended, if a missing report could mean that they weren't.
5. A ban ends only by being served. Changing teams doesn't shake it off.
6. An overturned card costs a player nothing.
