# Reviews

## 2027-01-09, at 6db10c9

### What was tried
All of it was played through the built program.
- 6,000 games of three rounds, mixing hints, random moves, cones and `wait`, some with `--no-cones`. Each move ended where the map marked it, no hint named an opened car, and the scores added up. Each game that had a `wait` printed just what typing `0` does, less the skipped screens. The slowest answer took under 0.1 s.
- About 75,000 games played by the hints alone, most of them searched for a driver who turns away from a free space. That found the bug below.
- 10,000 rounds each of `0`, `1`, `3`, `3s`, `2e` and `wait`, with no panic.
- Extreme and bad options, CRLF, tabs, bytes that aren't UTF-8, a last line with no newline, a closed input, a folder as input, and the game piped into itself. Nothing went wrong.

### Bug: the hint and the computer drivers hold out for a space that lies beyond a free one
Rule 10 in NOTES.md says that none holds out for a space "that lies beyond a free space where the driver would have to park". With two spaces free, a driver who is first in line may turn away and go the long way around for the farther one, in the hope that a rival takes the nearer one first. It's rare: the search saw it in 18 of 60,000 rounds, though it left out turns with a cone standing.

The first three are run with `--rounds 1`, and begin with Enter. Type the moves one to a line.
1. `--seed 69162`: `2 2w 3 1 0 0 1s 1 0 1 2 0`, `cone C1`, `1 2 3 2 2 2 0 1 2 3 2 2`, and `hint` on turn 25. C3 and C1 are free, C1 can only be reached past C3, and no cone or leaver is left.
   - Right: a move south. `2s 3w 1` parks in C3 for 99 points. The long way around could give 95 at most, in C1.
   - Seen: "The computer would play 3.", which goes east. Following the hints (`3 3 3 3w`), I'm left circling, with no points.
2. `--seed 29583`: `2 2w 2 0 0 1 1 0 0 1s 2 0 0`, `cone C1`, `1 2 3 3 3 3 3 3 3`, and `hint` on turn 23. D5 is free, and so is D4, just beyond it.
   - Right: `3s`, after which `1w` parks in D5 for 108 points.
   - Seen: `3`. The hints go around, Rex takes D5, and I park in D4 on turn 31 for 91.
3. `--seed 49177`: `2 2w 2 2 0 0 1s 1 1 0 0 1e 2 1`, `cone C1`, `0 1 2 3 3 3 3 3 3 3 3 3 3s 2 2w`. On turn 22 Rex is four cells from D5, with D4 free beyond it and both rivals far behind.
   - Right: he turns south for D5.
   - Seen: he goes east, and never parks.
4. `--seed 228`, typing what the hint says on every turn. On turn 27 of round 3, A9 is free straight ahead, and the only road to D6 passes it.
   - Right: `3`, after which `3` parks in A9 for 56 points.
   - Seen: `3s`, and the hints end the round with no points.

In none of these could the driver park on that very move, so rule 11 holds, and NOTES.md lets spite count. But rule 10 makes no exception for that. If the owner wants this gamble, rule 10 has to say so.

### For the owner to decide
These are as NOTES.md describes them, but could hurt a player.
- **`wait` can give up the spot that it was meant to hold.** With `--seed 12`, type Enter and then `wait` three times. On turn 7 I'm at the fork into C/D 6-10. The third wait rolls me past it unasked, and the next screen says that Amy has opened C5, which that aisle leads to. The ticket and `help` both say that a wait stays where it is, and `help` doesn't mention the honk on that line. This is the open question in NOTES.md.
- **The hint spends my points on spite, and doesn't say so.** With `--seed 9138`, follow the hints to turn 20 of round 3. I'm two cells from D4, and `1w 1` parks there for 121 points. The hint says `1`, and leads to E6 for 102.
- **"No more cars will leave." is shown while one is about to.** With `--seed 7` and `1` on every turn, turn 14 has it just under "Amy gets in. Reversing lights at F7!" A player could take it that F7 won't open.

### What README.md calls proved
Three slips were made in a scratch copy, and each passed `stet prove`: a shopper who only left a bag has their car back out, a round drops one of the four shoppers that were dealt, and the game starts a wait by itself after turn 30, with no question. None is in the program. README.md now lists these jobs as only tested.

## 2027-01-09, a second review, at 1cfd2e0

### What was tried
This one looked at rule 11, at the computer's cones, at the map and at a real terminal. The bug above wasn't searched for again.
- About 220,000 rounds were played in a scratch copy that logs each choice, with the player following the hints, moving at random, or both. In 52,000 of them the two leavers' cars face each other. Each case below was then replayed through the built program.
- Where a driver passed up a space and the only other one was known, a search tried every move by all three drivers for a better score. That found the bug below. Passing one up for a shopper who is still walking wasn't checked.
- In about 60,000 of the rounds, a search checked whether a driver had a space won whatever the rivals did, and whether a cone was needed. That found no broken rule, but see the points for the owner.
- 129,000 screens of the built program were compared with the true cars, spaces, shoppers and cones, with two hints, `help`, a bad line and a refused cone before each move. None of those lines changed the game, and the two hints always agreed.
- A terminal with Ctrl-D, Ctrl-C, arrow keys and typing ahead, a full disk as output, and replaying a game from the seed that it printed. Nothing went wrong.

### Bug: a computer driver passes up a space for one that can't score more
Rule 11 in NOTES.md says that none "passes up a space that it can take on this move, unless another space could score more for that same driver". When another driver is holding up a shopper's car just ahead, one may wait for the facing space, though no moves by anyone could clear the way in time. It's rare and costs little: six rounds in all, of which five had been picked for their facing cars, and 1 to 4 points each. It was seen in Rex and Zoe, and not in the hint.

Each is run with `--rounds 1`, and begins with Enter. Type the moves one to a line.
1. `--seed 368858`: `2 3w 1 2 0 0 1s 2 0 1e 2 3 3 3 1 0 0`, `cone E1`, `1 1 2 3 3 3e 2 1 0 1 0 1s 2 0 0 1 0 1`. On turn 31 Zoe is one cell from H7, which is free, and G7 has its reversing lights on. I've just stopped in front of the car that left H7.
   - Right: she parks in H7 for 51 points. G7 can't be entered before turn 34, when it's worth 50.
   - Seen: she stops, and parks in G7 on turn 35 for 47.
2. `--seed 5652`: `2 3w 3 1s 1 0 0 1 1e 0 1 2 1 0 1 2 3 2 1 2 0 0 1 1 2`. On turn 22 Zoe is three cells from H6, which is free, and G6 has its reversing lights on. Again I'm in front of the car that left.
   - Right: she parks in H6 for 82 points. G6 can't be entered before turn 25, when it's worth 81.
   - Seen: she stops one cell short, and parks in G6 on turn 25 for 81.
3. `--seed 1330033`: `2 3w 2 2 3 3 3 1 2 2 3 3 2 0`, `cone E1`, `0 1 2 3 3`. On turn 16 Zoe is one cell from H3. This time Rex is the one in the way, and I'm across the lot.
   - Right: she parks in H3 for 116 points. G3 can't be entered before turn 19, when it's worth 115.
   - Seen: she stops, and parks in G3 on turn 19 for 115.

### For the owner to decide
No rule forbids these, and README.md calls the computer's choices among rivals estimates. But the first two cost a player far more than the bug does. The seeds are run as above.
- **The hint gives away a space that's already won, by stopping where a rival's cone can shut it out.** With `--seed 8000`, type `2 3w 3 0 0 1s 1 1 0 0 1e 0 0 1 2 3`, `cone E1`, `3 3 2 2 2 3`, and `hint` on turn 23. E2 is the last space, and `3e 1` wins it for 116 points whatever Zoe does. The hint says `2`, which stops on the fork. Zoe closes the aisle and takes E2, and the hints end with no points. About 400 times in those 60,000 rounds, the hint or a computer driver had the last space won, and then never parked.
- **The hint stakes a whole parking on 2 points.** With `--seed 1308252`, type `2 2w 2 2 0 1s 2 3 1 2 2 2`, and `hint` on turn 13. The prompt offers `3e (parks in F1)`, for 145 points. The hint says `1`, to wait for E1, which could give 147 at most. Zoe closes the aisle, and the hints end with no points. Rule 11 allows this. Should a driver reckon with the cones that its rivals still hold?
- **The hint spends 10 points on a cone that can gain nothing.** With `--seed 1722`, type `2 2w 3 1 0 0 1 2 3 2 1 1 0 0 1 1 0 0 1 1 1 2s`, and `hint` on turn 23. It says `cone C6`. But C4 is the last space, Rex has used his cone and can't get ahead of me, and `0 1 0 0 1w 1` parks there for the same 92 points with or without mine.
- **The map often hides a cone's `x`.** A car, a shopper or a move's number on the fork is drawn in its place, which happened to about a third of the cones shown. That's just when I'm coming up to the fork. The "Closed:" line is always there.
