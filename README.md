# Following the Shopper

A parking-lot game for the terminal. The lot is full, and you and two computer drivers, Rex and Zoe, circle its one-way aisles. Four shoppers walk out to cars that only they know. Two drive off and two just drop off a bag, so one of you goes without. Read their footsteps, get into the right aisle first, and hold it.

    stet build
    tmp/main                        # a game of three rounds
    tmp/main --seed 5 --rounds 1    # one round, with the same shoppers each time

## Playing
```
             1    2    3    4    5         6    7    8    9    10
A           [#]  [#]  [#]  [#]  [#]       [#]  [#]  [#]  [#]  [#]
        >    >    >    >    >   YOU   1    2    3    >    >    >    v
B       ^   [#]  [#]  [#]  [#]  [#]   2s  [#]  [#]  [#]  ???@A[#]   v
C       ^   [#]  [#]  [#]  [#]  [#]   3s  [#]  [#]  [#]  [#]  [#]   v
       REX   <j  @Joy  <    <    <    v<   <    <    <    <    <    v<
D DOOR  ^j  [j]  [#]  [#]  [#]  [#]   v   [#]  [#]  [#]  [#]  [#]   v
E       ^   [#]  [#]  [ ]  [#]  [#]   v   [#]  [#]  [#]  [#]  [#]   v
        ^>   >    >   car   >    >    >v   >    >    >    >    >    v
F       ^   [#]  [#]  [#]  [#]  [#]   v   [#]  [#]  [#]  [#]  [#]   v
G       ^   [#]  [#]  [#]  [#]  [#]   v   [#]  [#]  [#]  [#]  [#]   v
  exit  ^    <    <    <    <    <    <    <    <    <    <    <    <
H           [#]  [#]  [#]  [#]  [#]       [#]  [#]  !!!  [#]  [#]
```
Here Amy is loading the car in B9, and may or may not leave in it. Joy is still walking, and each `j` is one of her footprints. A car has just backed out of E3, and another has its reversing lights on in H8. The numbers show where each of your moves would take you.

| Type | To |
|-|-|
| `0` to `3` | drive that many cells, straight on |
| `3s`, `2 west` | do the same, turning that way if you pass a fork |
| Enter | keep your speed, straight on |
| `hint` | see the likeliest cars, and what the computer would do |
| `help`, `quit` | read the rules, or stop |

- Every road is one way, and has no room to overtake. A slow car blocks all who are behind it.
- You can brake at once, but gain only 1 speed a turn. After two turns at rest, you're honked onward.
- You park in the first free space that you come alongside. Wait *behind* a car that's leaving: if you stop alongside it, it can't back out until you've gone past.
- Parking scores 200, less 3 for each turn and 4 for each step from the door. A round ends when both spaces are taken, or after 40 turns. The highest total wins.

The computer drivers see just what you see. They update their odds on each car with every footstep, rule out the cars that other shoppers have opened this round, and weigh their own chances against yours. Rex cares more about spoiling yours than Zoe does.

## What's proved, and what's tested
Proved, for every move and position:
- A car moves only along the arrows and only into empty cells, while the others stay where they are. So none overtakes, and no two share a cell.
- A driver who reaches a free space parks there, and never passes one or stands at one. A space that's been won stays won.
- A car that has stood for two turns moves on, unless another is directly ahead of it on a road that it could take.
- No move changes a shopper's car, errand or walk.
- What drivers are shown of a shopper depends only on the footsteps so far until the shopper reaches the car, and doesn't depend on the errand until the loading is done.
- Once a shopper has opened a car, drivers know it for the rest of the round, and the odds on a walking shopper give that car no chance.
- Parking sooner scores more, parking nearer the door scores more, and any parking beats none.

Only tested: the deal, the order of turns and the end of a round, adding up the scores, the odds on the other cars, that a shopper's own car is never ruled out, the hint's use of the odds, the computer drivers' choice of moves, reading commands, and all that's printed. That each shopper leaves from a space that's still occupied is checked as the game runs.

## The code
In src/, `grid` is the ground plan, `traffic` the rules of the road, `shoppers` the secrets, and `round` and `score` the contest. `guess`, `routes` and `computer` make the computer drivers. `command`, `screen`, `words` and `main` talk to the player.
