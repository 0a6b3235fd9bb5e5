# Notes

## Open questions
- Who is closer to a free space while a cone makes the leader wait? The ticket on rule 10 doesn't say. For now a rival who is behind, but could get there sooner with a run-up, counts as closer. So a driver who is first in line at a cone may still go around for a space beyond the free one. The ticket's case 3 rests on that: with `--seed 69162`, Rex does it on turn 21, which is what leaves me closest to C3 on turn 25. If only cells counted, he'd wait and take C3, and some choice at a cone would change in about one round in a hundred.

## Rules that must always hold
1. No car drives against an arrow.
2. No car overtakes another, drives through it or shares its place.
3. A freed space goes to the first driver who reaches it, and is never taken from them.
4. A shopper's car is fixed before they appear, and nothing that a driver does changes it.
5. No driver, human or computer, is told a shopper's car before the shopper opens it.
6. Nobody can sit and wait: after a brief stop I have to move on, unless a car is in my way.
7. Parking sooner scores more, and so does parking nearer the door.
8. No guess, in a hint or by a computer driver, gives a shopper any chance of a car that another has opened this round.
9. Guesses use only what has already happened in plain sight, and a shopper's own car is never ruled out.
10. No computer driver or hint holds out for a space that can't be entered before the round ends, or that lies beyond a free space where the driver would have to park.
11. No computer driver or hint passes up a space that it can take on this move, unless another space could score more for that same driver.
12. I'm told each piece of news as many times as it happens.
13. No car enters an aisle while it's closed, whoever closed it.
14. A cone never traps a car or lets it sit and wait, and is gone after five turns at most.
15. No driver sets more than one cone a round, and each cone costs its owner exactly 10 points.
16. A wait never takes me past news of a shopper, a space or a cone without asking for my move.
17. No computer driver or hint loses or puts off a last space that it's sure of.

## Other rules
- Nobody may turn a space down. To hold out for a better one, take another route.
- For rule 10, a computer driver or the hint counts on a rival taking a free space first only if that rival is already closer to it, before the driver's own cone or move. A rival is closer if its quickest way there has fewer cells, or takes less time once waits at cones are counted. A tie isn't closer.
- Spite never puts off parking. A computer driver, or the hint, that can park on this move takes the best space at hand, unless it expects more points of its own by holding out. That counts its chance of still getting the space at hand afterward. Equal points aren't a reason to wait, and nor is a space that it could only reach by passing a free one. Where it can't park on this move, spite counts as usual.
- In rule 11, "could score more" means by some lawful moves of all the cars, from where they really are. The driver allows for the rivals being in the way, but doesn't count on their help.
- A driver that's sure of the last space chooses as usual, spite included, among the moves that keep it sure of the soonest turn.
- A driver may queue at a fork behind a car on the road that they chose, with no honk, even if the other road is clear. That's how one stays first in line. A closed aisle can't be chosen, so a car inside one is nobody's reason to stand at its fork.
- A round ends after turn 40 even if a shopper has yet to leave. So the line under the drivers says how many "mean to drive off", and never that they will.
- The drivers move one after another, and then the shoppers and their cars do. The order and the starting places rotate each round, so they even out over three. Every car starts at speed 1.
- Shoppers come out at the start, and after turns 2, 6 and 10. Each has a different car, and every space is as likely.
- A shopper takes a step a turn, mostly toward their car, through aisles and between cars alike. Shoppers and cars never block each other.
- A shopper opens the trunk on first reaching their car, and loads for two turns. One who only left a bag then disappears from the map.
- An opened car is ruled out for the other shoppers from the turn that shows its trunk opening until the round ends, even if only a bag was left. The remaining cars keep their proportions, and add up to 100%.
- One walking shopper's footsteps don't affect the guess about another. For a shopper who hasn't taken a step, the hint gives no odds and says "it could be any", or "it could be any that hasn't been opened" once any car has been opened this round.
- A car backs out a turn after its lights come on, or as soon after that as the aisle is clear. It then drives to the exit at speed 2, under the same rules as everyone, going south at each fork. Of two such cars, the last to back out moves first, and both move before another backs out.
- Of two free spaces that face each other, a driver gets the one nearer the door.
- Asking for more speed than you can reach gives the most that you can. A direction that no fork offers during the move is ignored.
- Your speed is the distance that you last covered, so being held up slows you down. Turns spent stuck count toward a honk.
- A honked driver rolls one cell in the direction that they chose, and stays put if a car is there.
- Once no shopper who is still to finish means to drive off, the line under the drivers reads "No other cars will leave." while any car has its reversing lights on, and then "No more cars will leave."
- Once you've parked, the rest of the round plays out at once. Equal totals tie, and a tie of all three reads "You, Rex and Zoe".
- A line that isn't a command costs no turn. Before a round, `help` prints the rules and asks again, and any other line but `quit` starts it. Wherever a line is read, `?` means `help` and `q` means `quit`, and capitals don't matter. The end of the input quits, with exit code 0.

### Cones
- A cone that's set on turn 1 lasts through turn 5, and never past turn 40. It's lifted as its last turn ends, before shoppers' cars move, and stays up if its owner parks. Cones that are lifted together are announced oldest first.
- Cones end with the round, with no news, so the round's closing map shows none. Unused ones aren't saved.
- A car that's parked in a closed aisle is already inside it, so it backs out as usual.
- A refused cone costs nothing. The reason is the first that fits: the line doesn't name exactly one space, the driver's cone is used, the aisle doesn't begin at a fork, or it's already closed.
- `cone` is a word of its own, and a space is spelled as the game prints it. So `coneD8` isn't a command, and `cone D08` names no space.
- The points announced for parking, and "left circling, with no points", leave out the cost of a cone. It shows under "Scores:", where a total may be below zero.
- A computer driver sets a cone just before its move, if it expects to gain more than the 10 points, spite included. It does so only while a car is being loaded or has its reversing lights on, or a space is free, and never when it could park on that move or is sure of the last space. The hint does the same, and names the aisle by its first space, as in `cone C6`.
- `--no-cones` plays the same game with no cones, and no line about them. There `cone D8` isn't a command. A seed deals the same shoppers either way.

### Waiting
- `wait` plays `0` on this turn and on each one after it, with no screen and no question, until there's fresh news. That's any news but a honk or a driver being stuck, and it's fresh if it wasn't on the screen where `wait` was typed, even if it reads the same.
- A waiting car is honked onward, and goes on waiting. No honk ends a wait. The car rolls one cell as it does for `0`: straight on at a fork if it can, and into a free space if it reaches one. That goes for a `wait` that's typed at "must move on" too.
- The next screen has all the news since the last one, honks included. If the round ends first, that's its closing screen, and the wait ends with the round.
- `wait` has no short form and takes nothing after it. Before a round it starts the round, like any other line. The prompt doesn't list it, and the hint never advises it.
