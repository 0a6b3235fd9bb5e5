# Notes

## Open questions
SPEC.md is a short brief, so these were decided without the owner.
- **May a driver turn a space down?** No. "A freed space goes to the first car that can legally enter it" is taken literally: a driver who reaches a free space parks there. To hold out for a better one, take another route.
- **How many people play?** One, against two computer drivers.
- **May a car overtake outside an aisle?** No. The roads that join the aisles have one lane and one direction too.

## Rules that must always hold
1. No car drives against an arrow.
2. No car overtakes another, drives through it or shares its place.
3. A freed space goes to the first driver who reaches it, and is never taken from them.
4. A shopper's car is fixed before they appear, and nothing that a driver does changes it.
5. No driver, human or computer, is told a shopper's car before the shopper opens it.
6. Nobody can sit and wait: after a brief stop I have to move on, unless a car is in my way.
7. Parking sooner scores more, and so does parking nearer the door.
