# Notes

## Rules that must always hold
1. A traveler chooses only a statue that's ahead and really visible from that spot, and so never one that a billboard hides.
2. A hungry traveler commits to the first statue that comes into view, and to the nearer if two appear together.
3. Each traveler buys at most one meal, and the money goes to the owner of the statue they chose.
4. Raising a statue never shrinks the road it can be seen from.
5. Until the round closes, nothing that a rival is sent depends on my bids, raises or billboard order, whatever they type and however anyone leaves. If my billboard isn't built, nobody else ever learns of it. Surveys and endings are no exception.
6. I pay only for what I asked for and got, and never more than I have. I pay for my billboard exactly when it goes up, and it never replaces anything.
7. Nobody can play my seat or hold up my game. However anyone goes quiet, leaves or comes back, I never wait longer than the round's clock once I'm done.
8. If I'm cut off, no rival's command closes a round that I haven't finished, if it was open then or opened within the next two minutes. Only its clock does.
9. `report` gives me exactly what I was sent when the last day ended, or would have been sent. Asking for any report changes nothing in the game, and sends nobody else anything.
10. For three seconds after my game is sent `Time's up.`, my `done` is refused, however busy the server is.
11. While a finished game is kept, my key gets me exactly my own ending, and changes nothing.

## Other rules
**Rooms and connections**
- A room starts its game when a fourth player or robot joins, and is then free for others. Anyone in a room may add a robot or start.
- Names of players and rooms are 1 to 12 ASCII letters or digits. All input is read in lower case.
- A mistyped command is only refused, since people type by hand. A connection is closed for a line over 256 bytes, 30 minutes without input, or falling more than 64 KB behind.

**Sight**
- A traveler's eye is 5 ft above the road, and they look once at each mile, starting where they get hungry. A statue at their own mile isn't ahead, and a sight line that grazes something is blocked.
- Rule 4 is about that one raise. Another statue that's raised on the same day, or a new billboard, may still hide it, even if it's the same owner's.

**Auctions and orders**
- The first auction has one plot more than there are owners. Later ones have one plot, or two with four owners. An unsold plot isn't offered again.
- Of equal bids, the earlier wins, and a bid that's sent again counts as new, even for the same amount. Robots bid last. Losing bids are never shown.
- Orders can be changed after `done`, until the round closes. A bid or a raise replaces your earlier one for that mile, and `raise MILE 0` cancels a raise.
- Owners who tie for the most cash share the win. Statues count for nothing at the end.

**Billboards**
- Each game starts with three billboards, 30 ft tall, which are never on a plot and so never come down. No billboard advertises a diner, or has an owner once it's up.
- Rivals' orders and future auctions don't keep a billboard off a mile, and nor does an unsold plot.
- A tie between billboards goes by the cash that their owners had during the round, and treats people and robots alike. The losers still get their raises.
- `billboard MILE 0` for a mile where you've ordered none, even one that isn't free, changes nothing and shows your orders.
- A billboard comes down for an auction even if it went up the day before. Everyone is told at the end of that day's report, from west to east. Someone who's away is told only if they type `report` before another day ends.
- `scout` lists the best mile first, and the westernmost first among equals. It counts your ordered raises but not your ordered billboard, and doesn't ask whether you can pay.
- A robot chooses its raises first, and then a billboard out of the cash left, if it finds one that pays. It doesn't know which plots are still to come, so it can lose one to an auction.

**Boards and reports**
- The board's list of billboards and each owner's line break after the last comma that fits in 80 columns, and the rest is indented by four spaces.
- `report` is refused for the first of these that applies: more than one word after it, no running game, a name that no owner in the game has, and no day ended yet. So day 5's report can be read again only in an ending.

**The clock**
- The warning rounds the time left up to a whole second, and says 0 if the deadline has passed. It always comes before the clock closes the round, but the deadline doesn't move for it. The time that a rejoin is told is rounded down.
- Rule 10's three seconds count from when `Time's up.` is written to my connection. A busy server can't tell when a line arrived, so they last until none of my lines is waiting, and a slightly later `done` may be refused too. For someone who rejoins afterward, they count from when the round closed.

**Leaving**
- Someone is cut off when their connection ends in any way but their own `quit`, even if the server closes it, or it breaks before their `quit` is read. Having a connection replaced by a rejoin is neither way of leaving.
- Rule 8's two minutes count from the last time that someone was cut off, and a round that opens exactly two minutes later doesn't wait for them.
- Someone who types `quit` is sent `Drive safely.` and nothing more, even if that closes the round. If it doesn't, the clock stays as it was, so a game that everyone quits before any `done` stays where it is.
- A `done` still counts after its player has left. If they rejoin, the open round waits for them unless they had typed `done` in it.
- Rejoining hangs up the seat's old connection, and drops any lines of its that are waiting. A wrong key hangs up the new one, and so does the key of a game whose ending is no longer kept, or of a deserted game that was dropped.
