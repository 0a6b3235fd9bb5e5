# Following the Shopper

This is a parking-lot game for the terminal. The lot is full, and you and two computer drivers, Rex and Zoe, circle its one-way aisles. Four shoppers walk out to cars that only they know. Two mean to drive off and two just drop off a bag, so at least one of you goes without. Read their footsteps, get into the right aisle first, and hold it.

`stet build` writes the game to tmp/main. A game has three rounds, unless you pass `--rounds N`. With `--seed N` you meet the same shoppers each time, and `--no-cones` plays the same game without cones.

## A first round
Build the game, and start it like this:

    stet build
    tmp/main --seed 367 --rounds 1

It prints the rules. Press Enter, and then type these moves, one to a line: `2`, `3w`, `2`, `1`, `0`, `0`, `1`. Each number is how many cells to drive, and `3w` turns west at the fork. The game draws the lot after each move, and after the last it prints this:

```
== Round 1 of 1, turn 8 of 40 ==
             1    2    3    4    5         6    7    8    9    10
A           [#]  [#]  [#]  [#]  [#]       [#]  [#]  [#]  [#]  [#]
        >   ZOE   >    >    >    >    >v   >    >    >    >    >    v
B       ^   [#]  [#]  [#]  [#]  [#]   v   [#]  [#]  [#]  [#]  [#]   v
C       ^   [#]  [j]  @Joy [#]  [#]   v   [#]  [#]  [#]  [#]  [#]   v
        ^    <    <j   2    1   YOU   v<   <    <    <    <    <    v<
D DOOR  ^jk @Kit [j]  [#]  ???@A[#]   v   [#]  [#]  [#]  [#]  [#]   v
E       ^   [#]  [#]  [#]  [#]  [#]   v   [#]  [#]  [#]  [#]  [#]   v
       REX   >    >    >    >    >    >v   >    >    >    >    >    v
F       ^   [#]  [#]  [#]  [#]  [#]   v   [#]  [#]  [#]  [#]  [#]   v
G       ^   [#]  [#]  [#]  [#]  [#]   v   [#]  [#]  [#]  [#]  [#]   v
  exit  ^    <    <    <    <    <    <    <    <    <    <    <    <
H           [#]  [#]  [#]  [#]  [#]       [#]  [#]  [#]  [#]  [#]
* Zoe pays 10 points to close E/F 1-5 until the end of turn 11.
You: west at 1    Rex: stopped    Zoe: stopped
Cones in hand: You, Rex
Closed: E/F 1-5 to turn 11
2 of the 4 shoppers still to finish mean to drive off.
Your move? 0, 1, 2
```

Each `[#]` is a parked car, and the arrows show which way the roads run. Amy is loading the car in D4, which is drawn as `???`, and she may or may not leave in it. Joy and Kit are still walking, and `j` and `k` are their footprints. The `1` and `2` in front of you show where those moves would take you. Type `hint` to see where the walkers may be going, and what the computer would do in your place:

```
Joy's car: C4 5%, C5 5%, C6 5%, C7 5%, A9 4%
Kit's car: D10 2%, D9 2%, D8 2%, D7 2%, D6 2%
The computer would play 0.
Your move? 0, 1, 2
```

You're first in line behind Amy's car, so hold your place and then move up: type `0`, `0`, `1`, `1`. Her car shows `!!!` when its reversing lights come on, and the space shows `[ ]` once it's free. After you park, the rest of the round plays out at once:

```
== Round 1 of 1 is over ==
             1    2    3    4    5         6    7    8    9    10
A           [#]  [#]  [#]  [#]  [#]       [#]  [#]  [#]  [#]  [Z]
        >    >    >    >    >    >    >v   >    >   REX   >    >    v
B       ^   [#]  [#]  [#]  [#]  [#]   v   [#]  ???@P[#]  [#]  [#]  car
C       ^   [#]  [#]  [#]  [#]  [#]  car  [#]  [#]  [#]  [#]  [#]   v
        ^    <    <    <    <    <    v<   <    <    <    <    <    v<
D DOOR  ^   [#]  [#]  [#]  [Y]  [#]   v   [#]  [#]  [#]  [#]  [#]   v
E       ^   [#]  [#]  [#]  [#]  [#]   v   [#]  [#]  [#]  [#]  [#]   v
        ^>   >    >    >    >    >    >v   >    >    >    >    >    v
F       ^   [#]  [#]  [#]  [#]  [#]   v   [#]  [#]  [#]  [#]  [#]   v
G       ^   [#]  [#]  [#]  [#]  [#]   v   [#]  [#]  [#]  [#]  [#]   v
  exit  ^    <    <    <    <    <    <    <    <    <    <    <    <
H           [#]  [#]  [#]  [#]  [#]       [#]  [#]  [#]  [#]  [#]
* You park in D4, 4 steps from the door, on turn 11: 151 points!
* E/F 1-5 is open again.
* Kit opens the trunk at F2.
* Kit only left a bag at F2, and goes back inside.
* Joy opens the trunk at A10.
* Joy gets in. Reversing lights at A10!
* A car backs out, and A10 is free!
* Pam opens the trunk at B7.
* Zoe parks in A10, 16 steps from the door, on turn 27: 55 points!
Rex is left circling, with no points.
Scores: You 151, Zoe 45, Rex 0
You win!
To meet the same shoppers again, pass --seed 367.
```

## How to play
| Type | To |
|-|-|
| `0` to `3` | drive that many cells, straight on |
| `3s`, `2 west` | do the same, turning that way if you pass a fork |
| Enter | keep your speed, straight on |
| `cone D8` | close the way into the aisle that holds D8 |
| `wait` | play `0`, turn after turn, until there's news of a shopper, a space or a cone |
| `hint` | see the likeliest cars, and what the computer would do |
| `help`, `quit` | read the rules, or stop |

- Every road is one way, and has no room to overtake. A slow car blocks all who are behind it.
- You can brake at once, but gain only 1 speed a turn. After two turns at rest, you're honked onward.
- You park in the first free space that you come alongside, and can't turn it down. To hold out for a better one, take another route.
- Stay *behind* a car that's leaving. If you stop alongside it, it can't back out until you've gone past.
- `wait` plays `0` for you, and skips the screens until something happens. It doesn't spare you the honk, so a long wait rolls one cell every third turn, straight on. The next screen has all the news that you missed.
- Each driver has one cone a round. From anywhere, it closes one of the five aisles that begin at a fork: A/B 6-10, C/D 1-5, C/D 6-10, E/F 1-5 or E/F 6-10. That costs 10 points but no turn, and lasts five turns, counting this one. The map draws the closed arrow as `x`. Every car takes the fork's other road, even yours, but those already in the aisle drive on.
- Parking scores 200, less 3 for each turn and 4 for each step from the door. A round ends when both spaces are taken, or after 40 turns, even if a slow shopper has yet to leave. The highest total wins.

## The computer drivers
The computer drivers see just what you see. They update their odds on each car with every footstep, rule out the cars that other shoppers have opened this round, and weigh their own chances against yours. Rex cares more about spoiling yours than Zoe does. But spite never puts off parking: one who can park does so, unless they expect to score more at another space. They wait out a closed aisle or go around it, and set a cone of their own just before their move when they expect it to gain more than it costs. The hint does the same.

Once one driver has parked and the other space is free, a driver is *sure* of it if they can park there within three turns, counting this one, with no new cone of their own, whatever the other driver does, cone included. A computer driver, or the hint, that is sure of it sets no cone, and parks by the soonest turn that it's sure of. Otherwise, the computer doesn't reckon with cones that rivals still hold, so a cone can still shut it out.

## What's proved, and what's only tested
`stet prove` checks the proofs, and `stet test --scripts` runs the tests. Each proof covers every deal, move and position. None says that the program doesn't crash. The proofs also stop short of the terminal: reading what you type, drawing the map, and printing the questions and the news are only tested.

**Driving**
- *Proved.* A car moves only along the arrows and only into empty cells, while the others stay where they are. So none overtakes, and no two share a cell. It takes the turn that it asks for if there is one and it's open, or else goes straight on if it can, and ends up facing the way that it last moved.
- *Only tested.* Tests check where the arrows and spaces are, where cars start, and that every place you can reach is offered as a move.

**Speed**
- *Proved.* A car covers the distance asked for, up to one more than its speed, unless it's blocked, parks or leaves. That distance is its new speed. One move drives a driver's car just once. A car that has stood for two turns moves on, unless another is directly ahead on the road that it chose. So it may queue at a fork whose other road is clear.
- *Only tested.* Tests check that each driver gets one move a turn, in order, and when a round ends.

**Parking**
- *Proved.* A driver who reaches a free space parks there, in the nearer to the door if there are two, and never passes one or stands at one. A space that's been won stays won, and is recorded once, for its winner, on that turn.
- *Only tested.* Tests check which cars back out and free their spaces, and when.

**Cones**
- *Proved.* No car drives into an aisle while it's closed, whoever closed it. A car that has stood at a cone for two turns must move on, even if there's a car just inside the closed aisle. A cone stands from when it's set to the end of its fifth turn or of the round, and no longer. Setting one moves no car and costs no turn. No driver sets two in a round. A computer driver sets one, or the hint advises one, only while a car is being loaded or backing out, or a space is free.
- *Only tested.* Tests check that the cone goes to the aisle that was typed, which cones are refused and why, and that a car can still get around the lot. They also check that a computer driver plans around cones, sets one only for a gain, and never sets one when it could park.

**Shoppers**
- *Proved.* A deal has four shoppers, with different cars, and two mean to drive off. They come out at the start and after turns 2, 6 and 10, walk a step a turn from the door to their car, and load for two turns. No move changes a shopper's car, errand or walk. Their cars always aim for speed 2, and leave on reaching the exit.
- *Only tested.* Tests check that a round is played with all four, that every car and errand is as likely, that steps mostly lead toward the car, and that the cars move each turn and find the exit.

**Secrets**
- *Proved.* A round never gives away a step before it's taken, a car before it's opened, or an errand before the loading is done. What drivers see, and the news, depend only on their own moves and cones, and on what the shoppers have done in plain sight.
- *Only tested.* Tests check that `main`, which holds the seed and the round, prints nothing more and gives the computer drivers just the present view.

**Guesses**
- *Proved.* Once a shopper has opened a car, drivers know it for the rest of the round, and the odds on a walking shopper give that car no chance.
- *Only tested.* Tests check the odds on the other cars, that a shopper's own car is never ruled out, the hint's use of the odds, and the computer drivers' choice of moves.

**Waiting**
- *Proved.* After news of a shopper, a space or a cone, you're asked for a move before your car takes another turn. No other news ends a wait, and nor does any that you've already been told. On each turn of a wait your move is `0`, so you're still honked onward. No wait carries into the next round.
- *Only tested.* Tests check that a wait starts just when you type `wait`, and that the turns between aren't shown.

**News**
- *Proved.* All the news that a round reports is put into words before you're next asked for a move, or at the round's end. It comes in order and as often as it happens, with nothing added.
- *Only tested.* Tests check that the round reports the right things, and that the words are right.

**Scores**
- *Proved.* In the same space, parking sooner scores more. On the same turn, parking nearer the door scores more. Any parking beats none. A driver's total is their points from all the rounds so far, less exactly 10 for each cone that they set.
- *Only tested.* Tests check the figures 200, 3 and 4, the ranking, and who is said to win.

The limits in package.stet let only `round` look at a shopper, and only `main` deal a round, play it or print. So the map, the words and the computer drivers know just what they're handed.

Three things are checked as the game runs: a shopper leaves from a space that's still occupied, a driver who has parked doesn't move, and a guess leaves some car possible.

### How the rest is tested
Many tests draw games or positions at random, and compare the game with one of five slow models.
- The **referee** (src/referee.tests) has its own plan of the lot. It checks each move, each cone and their news.
- The **spectator** (src/spectator.tests) works out the odds afresh on each turn, to check each guess.
- The **script** (src/script.tests) is made from views and news alone. It checks every line that a game prints.
- One **search** (src/solo.tests) tries every move of a driver who is alone in the lot, with or without closed aisles. It checks the points that the computer wins there.
- A second **search**, in the same file, checks that a driver passes up a space only if some moves of its own could win more at another.

The computer's choices among rivals are estimates, so only some things about them are tested.
- In jams around two spaces that are side by side, the referee tries every move of all three drivers, to check a driver who passes up a space.
- The referee also tries every move and cone against a driver who is sure of the last space.
- Drawn races check that the driver who is closest to a free space doesn't hold out for one beyond it.
- Other tests cover a few set positions, the last turn, and the computer's overall score without cones.

The scripts in test/ run the built game. They check that all three drivers use their cones over 600 rounds. They also hold 300 rounds with cones, and 2,000 without, to checksums, so that nothing changes by accident.

## The code
The code is in src/, and NOTES.md has the finer rules.
- `grid` is the ground plan, and `traffic` has the rules of the road.
- `shoppers` holds the secrets, and `round` and `score` run the contest. `secrecy` proves that a round keeps the secrets.
- `command`, `screen`, `words` and `main` talk to the player.
- `computer` chooses a move or a cone, by the `outlook` after each. That rests on `guess` and `leads` for the spaces that may open, `routes` for how far off they are, and `dead_ends` for the free spaces that a driver can't get past. `lookahead` plays a round onward where an estimate won't do.

Most modules have their tests beside them. Those share the set positions in scenes.tests, the drawn ones in drawn.tests, and player.tests, which types into the real game.
