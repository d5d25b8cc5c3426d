# Notes

## Open questions
- **How much of a statue has to show?** We take its tip. A sight line that only grazes something is blocked.
- **"Raising a statue never shrinks the road it can be seen from"** is read as being about that one raise. Another statue or a billboard that goes up on the same day, even the same owner's, can still hide it.
- **The brief gives no numbers and no ending.** The prices, the sizes and the length of a game are our own, and README.md gives them.

## Rules that must always hold
1. A traveler chooses only a statue that's ahead and really visible from that spot.
2. A hungry traveler commits to the first statue that comes into view, and to the nearer if two appear together.
3. Each traveler buys at most one meal, and the money goes to the owner of the statue they chose.
4. Raising a statue never shrinks the road it can be seen from.
5. Nobody learns my bids or my building plans before the round closes.
6. I pay only for what I asked for and got, and never more than I have.
7. Nobody can play my seat, or hold up my game by going quiet.
