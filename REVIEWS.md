# Reviews

## 2027-01-09, at 6db10c9

### What was tried
All of it was played through the built program.
- 6,000 games of three rounds, mixing hints, random moves, cones and `wait`, some with `--no-cones`. Each move ended where the map marked it, no hint named an opened car, and the scores added up. Each game that had a `wait` printed just what typing `0` does, less the skipped screens. The slowest answer took under 0.1 s.
- About 75,000 games played by the hints alone, most of them searched for a driver who turns away from a free space. That found the bug below.
- 10,000 rounds each of `0`, `1`, `3`, `3s`, `2e` and `wait`, with no panic.
- Extreme and bad options, CRLF, tabs, bytes that aren't UTF-8, a last line with no newline, a closed input, a folder as input, and the game piped into itself. Nothing went wrong.

### Bug: the hint and the computer drivers hold out for a space that lies beyond a free one
Rule 10 in NOTES.md says that none holds out for a space "that lies beyond a free space where the driver would have to park". With two spaces free, a driver who is first in line may turn away and go the long way around for the farther one, in the hope that a rival takes the nearer one first. It's rare: the search saw it in 18 of 60,000 rounds, though it left out turns with a cone standing.

The first three are run with `--rounds 1`, and begin with Enter. Type the moves one to a line.
1. `--seed 69162`: `2 2w 3 1 0 0 1s 1 0 1 2 0`, `cone C1`, `1 2 3 2 2 2 0 1 2 3 2 2`, and `hint` on turn 25. C3 and C1 are free, C1 can only be reached past C3, and no cone or leaver is left.
   - Right: a move south. `2s 3w 1` parks in C3 for 99 points. The long way around could give 95 at most, in C1.
   - Seen: "The computer would play 3.", which goes east. Following the hints (`3 3 3 3w`), I'm left circling, with no points.
2. `--seed 29583`: `2 2w 2 0 0 1 1 0 0 1s 2 0 0`, `cone C1`, `1 2 3 3 3 3 3 3 3`, and `hint` on turn 23. D5 is free, and so is D4, just beyond it.
   - Right: `3s`, after which `1w` parks in D5 for 108 points.
   - Seen: `3`. The hints go around, Rex takes D5, and I park in D4 on turn 31 for 91.
3. `--seed 49177`: `2 2w 2 2 0 0 1s 1 1 0 0 1e 2 1`, `cone C1`, `0 1 2 3 3 3 3 3 3 3 3 3 3s 2 2w`. On turn 22 Rex is four cells from D5, with D4 free beyond it and both rivals far behind.
   - Right: he turns south for D5.
   - Seen: he goes east, and never parks.
4. `--seed 228`, typing what the hint says on every turn. On turn 27 of round 3, A9 is free straight ahead, and the only road to D6 passes it.
   - Right: `3`, after which `3` parks in A9 for 56 points.
   - Seen: `3s`, and the hints end the round with no points.

In none of these could the driver park on that very move, so rule 11 holds, and NOTES.md lets spite count. But rule 10 makes no exception for that. If the owner wants this gamble, rule 10 has to say so.

### For the owner to decide
These are as NOTES.md describes them, but could hurt a player.
- **`wait` can give up the spot that it was meant to hold.** With `--seed 12`, type Enter and then `wait` three times. On turn 7 I'm at the fork into C/D 6-10. The third wait rolls me past it unasked, and the next screen says that Amy has opened C5, which that aisle leads to. The ticket and `help` both say that a wait stays where it is, and `help` doesn't mention the honk on that line. This is the open question in NOTES.md.
- **The hint spends my points on spite, and doesn't say so.** With `--seed 9138`, follow the hints to turn 20 of round 3. I'm two cells from D4, and `1w 1` parks there for 121 points. The hint says `1`, and leads to E6 for 102.
- **"No more cars will leave." is shown while one is about to.** With `--seed 7` and `1` on every turn, turn 14 has it just under "Amy gets in. Reversing lights at F7!" A player could take it that F7 won't open.

### What README.md calls proved
Three slips were made in a scratch copy, and each passed `stet prove`: a shopper who only left a bag has their car back out, a round drops one of the four shoppers that were dealt, and the game starts a wait by itself after turn 30, with no question. None is in the program. README.md now lists these jobs as only tested.
