# Following the Shopper

A parking-lot game for the terminal. The lot is full, and you and two computer drivers, Rex and Zoe, circle its one-way aisles. Four shoppers walk out to cars that only they know. Two mean to drive off and two just drop off a bag, so at least one of you goes without. Read their footsteps, get into the right aisle first, and hold it.

    stet build
    tmp/main                        # a game of three rounds
    tmp/main --seed 5 --rounds 1    # one round, with the same shoppers each time
    tmp/main --no-cones             # the same game without cones

## Playing
```
             1    2    3    4    5         6    7    8    9    10
A           [#]  [#]  [#]  [#]  [#]       [#]  [#]  [#]  [#]  [#]
        >    >    >    >    >   YOU   1    2    3    >    >    >    v
B       ^   [#]  [#]  [#]  [#]  [#]   2s  [#]  [#]  [#]  ???@A[#]   v
C       ^   [#]  [#]  [#]  [#]  [#]   3s  [#]  [#]  [#]  [#]  [#]   v
       REX   <j  @Joy  <    <    <    v<   <    <    <    <    <    v<
D DOOR  ^j  [j]  [#]  [#]  [#]  [#]   v   [#]  [#]  [#]  [#]  [#]   v
E       ^   [#]  [#]  [ ]  [#]  [#]   v   [#]  [#]  [#]  [#]  [#]   v
        ^>   >    >   car   >    >    >v   >    >    >    >    >    v
F       ^   [#]  [#]  [#]  [#]  [#]   v   [#]  [#]  [#]  [#]  [#]   v
G       ^   [#]  [#]  [#]  [#]  [#]   v   [#]  [#]  [#]  [#]  [#]   v
  exit  ^    <    <    <    <    <    <    <    <    <    <    <    <
H           [#]  [#]  [#]  [#]  [#]       [#]  [#]  !!!  [#]  [#]
```
Here Amy is loading the car in B9, and may or may not leave in it. Joy is still walking, and each `j` is one of her footprints. A car has just backed out of E3, and another has its reversing lights on in H8. The numbers show where each of your moves would take you.

| Type | To |
|-|-|
| `0` to `3` | drive that many cells, straight on |
| `3s`, `2 west` | do the same, turning that way if you pass a fork |
| Enter | keep your speed, straight on |
| `cone D8` | close the way into the aisle that holds D8 |
| `wait` | play `0`, turn after turn, until there's news of a shopper, a space or a cone |
| `hint` | see the likeliest cars, and what the computer would do |
| `help`, `quit` | read the rules, or stop |

- Every road is one way, and has no room to overtake. A slow car blocks all who are behind it.
- You can brake at once, but gain only 1 speed a turn. After two turns at rest, you're honked onward.
- `wait` plays `0` for you, and skips the screens until something happens. It doesn't spare you the honk, so a long wait rolls one cell every third turn, straight on. The next screen has all the news that you missed.
- You park in the first free space that you come alongside. Wait *behind* a car that's leaving: if you stop alongside it, it can't back out until you've gone past.
- Each driver has one cone a round. From anywhere, it closes one of the five aisles that begin at a fork: A/B 6-10, C/D 1-5, C/D 6-10, E/F 1-5 or E/F 6-10. That costs 10 points but no turn, and lasts five turns, counting this one. The map draws the closed arrow as `x`. Every car takes the fork's other road, even yours, but those already in the aisle drive on.
- Parking scores 200, less 3 for each turn and 4 for each step from the door. A round ends when both spaces are taken, or after 40 turns, even if a slow shopper has yet to leave. The highest total wins.

The computer drivers see just what you see. They update their odds on each car with every footstep, rule out the cars that other shoppers have opened this round, and weigh their own chances against yours. Rex cares more about spoiling yours than Zoe does. But spite never puts off parking: one who can park does so, unless they expect to score more at another space. They wait out a closed aisle or go around it, and set a cone of their own when they expect it to gain more than it costs. The hint does the same.

Once one driver has parked and the other space is free, a driver is *sure* of it if they can park there within three turns, counting this one, with no new cone of their own, whatever the other driver does, cone included. A computer driver, or the hint, that is sure of it sets no cone, and parks by the soonest turn that it's sure of. Otherwise, the computer doesn't reckon with cones that rivals still hold, so a cone can still shut it out.

## What's proved, and what's tested
Each proof covers every deal, move and position. None says that the program doesn't crash. The proofs also stop short of the terminal: reading what you type, drawing the map, and printing the questions and the news are only tested.

| | Proved | Only tested |
|-|-|-|
| Driving | A car moves only along the arrows and only into empty cells, while the others stay where they are. So none overtakes, and no two share a cell. It takes the turn that it asks for if there is one and it's open, or else goes straight on if it can, and ends up facing the way that it last moved. | Where the arrows and spaces are, where cars start, and that every place you can reach is offered as a move. |
| Speed | A car covers the distance asked for, up to one more than its speed, unless it's blocked, parks or leaves. That distance is its new speed. One move drives a driver's car just once. A car that has stood for two turns moves on, unless another is directly ahead on the road that it chose. So it may queue at a fork whose other road is clear. | That each driver gets one move a turn, in order, and when a round ends. |
| Parking | A driver who reaches a free space parks there, in the nearer to the door if there are two, and never passes one or stands at one. A space that's been won stays won, and is recorded once, for its winner, on that turn. | Which cars back out and free their spaces, and when. |
| Cones | No car drives into an aisle while it's closed, whoever closed it. A car that has stood at a cone for two turns must move on, even if there's a car just inside the closed aisle. A cone stands from when it's set to the end of its fifth turn or of the round, and no longer. Setting one moves no car and costs no turn. No driver sets two in a round. A computer driver sets one, or the hint advises one, only while a car is being loaded or backing out, or a space is free. | That the cone goes to the aisle that was typed, which cones are refused and why, and that a car can still get around the lot. That a computer driver plans around cones, sets one only for a gain, and never when it could park. |
| Shoppers | A deal has four, with different cars, and two mean to drive off. They come out at the start and after turns 2, 6 and 10, walk a step a turn from the door to their car, and load for two turns. No move changes a shopper's car, errand or walk. Their cars always aim for speed 2, and leave on reaching the exit. | That a round is played with all four, that every car and errand is as likely, that steps mostly lead toward the car, and that the cars move each turn and find the exit. |
| Secrets | A round never gives away a step before it's taken, a car before it's opened, or an errand before the loading is done. What drivers see, and the news, depend only on their own moves and cones, and on what the shoppers have done in plain sight. | That `main`, which holds the seed and the round, prints nothing more and gives the computer drivers just the present view. |
| Guesses | Once a shopper has opened a car, drivers know it for the rest of the round, and the odds on a walking shopper give that car no chance. | The odds on the other cars, that a shopper's own car is never ruled out, the hint's use of the odds, and the computer drivers' choice of moves. |
| Waiting | After news of a shopper, a space or a cone, you're asked for a move before your car takes another turn. No other news ends a wait, and nor does any that you've already been told. On each turn of a wait your move is `0`, so you're still honked onward. No wait carries into the next round. | That a wait starts just when you type `wait`, and that the turns between aren't shown. |
| News | All the news that a round reports is put into words before you're next asked for a move, or at the round's end. It comes in order and as often as it happens, with nothing added. | That the round reports the right things, and that the words are right. |
| Scores | In the same space, parking sooner scores more. On the same turn, parking nearer the door scores more. Any parking beats none. A driver's total is their points from all the rounds so far, less exactly 10 for each cone that they set. | The figures 200, 3 and 4, the ranking, and who is said to win. |

The limits in package.stet let only `round` look at a shopper, and only `main` deal a round, play it or print. So the map, the words and the computer drivers know just what they're handed.

Five slow models check much of the rest in drawn games. A referee with its own plan of the lot checks each move, each cone and their news (src/referee.tests), and a spectator checks each guess (src/spectator.tests). A script that's made from views and news alone checks every line of a game (src/main.tests). A search of every move checks the points that a computer driver wins when it's alone in the lot, with or without closed aisles (src/computer.tests). Another checks that a driver, alone or not, passes up a space only if some moves of its own could win more at another. The referee checks that again with every move of all three drivers, in jams around two spaces that are side by side. It also tries every move and cone against a driver who is sure of the last space. Drawn races check that the driver who is closest to a free space doesn't hold out for one beyond it. Otherwise the computer's choices among rivals are estimates, and only a few positions, the last turn and its overall score without cones are tested. The scripts in test/ check that all three drivers use their cones over 600 rounds, and that 2,000 rounds with `--no-cones` match a checksum, so that nothing changes by accident.

These are checked as the game runs: a shopper leaves from a space that's still occupied, a driver who has parked doesn't move, and a guess leaves some car possible.

## The code
In src/, `grid` is the ground plan, `traffic` the rules of the road, `shoppers` the secrets, and `round` and `score` the contest. `secrecy` proves that a round keeps the secrets. `guess`, `routes`, `lookahead` and `computer` make the computer drivers. `command`, `screen`, `words` and `main` talk to the player.
