# Notes

## Rules that must always hold
1. No car drives against an arrow, or enters an aisle while it's closed, whoever closed it.
2. No car overtakes another, drives through it or shares its place.
3. A freed space goes to the first driver who reaches it, and is never taken from them.
4. A shopper's car is fixed before they appear, and nothing that a driver does changes it.
5. No driver, human or computer, is told a shopper's car before the shopper opens it. Guesses use only what has already happened in plain sight.
6. Nobody can sit and wait, even at a cone: after a brief stop I have to move on, unless a car is in my way.
7. Parking sooner scores more, and so does parking nearer the door.
8. No guess, in a hint or by a computer driver, rules out a shopper's own car, or gives them any chance of a car that another has opened this round.
9. No driver sets more than one cone a round. A cone costs its owner exactly 10 points, never traps a car, and is gone after five turns at most.
10. No computer driver or hint holds out for a space that can't be entered before the round ends, or that lies beyond a free space where the driver would have to park.
11. No computer driver or hint passes up a space that it can take on this move, unless another space could score more for that same driver.
12. No computer driver or hint loses or puts off a last space that it's sure of.
13. I'm told each piece of news as many times as it happens.
14. A wait never takes me past news of a shopper, a space or a cone without asking for my move.

## Other rules

### Driving
- The drivers move one after another, and then the shoppers and their cars do. The order and the starting places rotate each round, so they even out over three. Every car starts at speed 1.
- Asking for more speed than you can reach gives the most that you can. A direction that no fork offers during the move is ignored.
- Being held up slows you down, and turns spent stuck count toward a honk.
- A honked driver rolls one cell in the direction that they chose, and stays put if a car is there.
- A driver may queue at a fork behind a car on the road that they chose, with no honk, even if the other road is clear. That's how one stays first in line. A closed aisle can't be chosen, so a car inside one is nobody's reason to stand at its fork.

### Shoppers
- Shoppers walk through aisles and between cars alike, and shoppers and cars never block each other.
- A shopper opens the trunk on first reaching their car. One who only left a bag disappears from the map after loading.
- A car backs out a turn after its lights come on, or as soon after that as the aisle is clear, even in a closed aisle. It then drives to the exit under the same rules as everyone, going south at each fork. Of two such cars, the last to back out moves first, and both move before another backs out.

### Guesses
- An opened car is ruled out for the other shoppers from the turn that shows its trunk opening, even if only a bag is left. The remaining cars keep their proportions, and add up to 100%.
- One walking shopper's footsteps don't affect the guess about another.
- For a shopper who hasn't taken a step, the hint gives no odds and says "it could be any", or "it could be any that hasn't been opened" once any car has been opened this round.

### The computer drivers and the hint
- For rule 10, a driver counts on a rival taking a free space first only if that rival is already closer to it, before the driver's own cone or move. A rival is closer if its quickest way there has fewer cells, or takes less time once waits at cones are counted. So at a cone, a rival who is behind but would get there sooner counts as closer. A tie isn't closer.
- For rule 11, "could score more" means by some lawful moves of all the cars, from where they really are. The driver allows for the rivals being in the way, but doesn't count on their help. It also has to expect more points by holding out, counting its chance of still getting the space at hand afterward. Otherwise, even for equal points, it takes the best space at hand.
- Spite counts whenever a driver can't park on this move: in what a cone would gain, and among the moves that keep it sure of the last space by the soonest turn.
- The hint names a cone's aisle by its first space, as in `cone C6`.

### Cones
- A cone is lifted as its last turn ends, before shoppers' cars move, and stays up if its owner parks. Cones that are lifted together are announced oldest first.
- Cones end with the round, with no news, so the closing map shows none, and none is said to last past turn 40. Unused ones aren't saved.
- A refused cone costs nothing. The reason is the first that fits: the line doesn't name exactly one space, the driver's cone is used, the aisle doesn't begin at a fork, or it's already closed.
- `cone` is a word of its own, and a space is spelled as the game prints it. So `coneD8` isn't a command, and `cone D08` names no space.
- The points announced for parking, and "left circling, with no points", leave out the cost of a cone. It shows under "Scores:", where a total may be below zero.
- With `--no-cones`, no line mentions cones, and `cone D8` isn't a command. A seed deals the same shoppers either way.

### Waiting
- Any news but a honk or a driver being stuck ends a wait, if it wasn't on the screen where `wait` was typed. That goes for fresh news that reads the same, too.
- A waiting car that's honked onward goes on waiting, and parks if it rolls to a free space. That goes for a `wait` that's typed at "must move on" too.
- The news that was missed includes the honks. If the round ends first, it's on the closing screen.
- `wait` has no short form and takes nothing after it. The prompt doesn't list it, and the hint never advises it.

### What's typed and printed
- A line that isn't a command costs no turn. Before a round, `help` prints the rules and asks again, and any other line but `quit` starts it.
- Wherever a line is read, `?` means `help` and `q` means `quit`, and capitals don't matter. A line may end in LF or CRLF, and the last needs no ending. The end of the input quits, with exit code 0.
- The line under the drivers says how many shoppers "mean to drive off", and never that they will, since the round may end first. Once none who is still to finish means to, it reads "No other cars will leave." while any car has its reversing lights on, and then "No more cars will leave."
- Once you've parked, the rest of the round plays out at once. Equal totals tie, and a tie of all three reads "You, Rex and Zoe".
