# Reviews

## 2027-01-09, at 97f3f89
**No bug found.**

### What was tried
All of it was on the built server, over real sockets and on the real clock.
- **The rules.** 1,200 random games on 400 seeds, with two to four people and robots, were checked against a separate model that took only the hills, plots and travelers from the program, and the robots' orders from what players were told. Every sale, balance, winner and day's report agreed, as did 13,000 surveys, 4,700 scouts and 89,000 `report NAME`s. The games had tied bids, orders at each limit, 1,300 beaten billboards and 1,150 that came down, and players who were cut off, quit or were replaced in mid-round. No order sent a rival anything.
- **Odd text.** Names like `your`, `done` and `0`, huge and signed numbers, control bytes, lines of 256 and 257 bytes, CR LF, an unfinished last line, a whole game sent at once, and an HTTP request.
- **Callers.** A stranger in a room, wrong and stale keys, 40 connections using one key at once, a rival who never reads, 30 minutes of silence while news arrives, and a restart.
- **Load.** 3,000 games on one connection, and 9,000 games open at once. With 500 connections flooding the server with scouts, 50 games' clocks all closed their rounds within 122 seconds, and still refused a late `done`.

### For the owner to decide
Each of these looks deliberate, but could hurt a player.
1. **Someone who's away when the game ends never learns who won.** In day 5's building round, bob types `done` and is cut off, and ann types `done`. His `rejoin KEY` a moment later gets `No game in progress has that key. Goodbye.`, as a mistyped key does. Ann can't read day 5's report again either. Should a finished game's result be kept for a while?
2. **`survey` leaves out your ordered raise of the statue that you survey.** On seed 1 against a robot, ann wins mile 20 for $120 and types `raise 20 30`. Then `survey 20` says `With a 10 ft lobster` and `ann would sell 92 meals today in all`, where her order would sell 95. A survey's feet take the place of the order, but NOTES.md says only that `survey` counts your raises. Should a survey with no feet show the ordered height?
3. **A `done` that's typed twice can throw away a building round.** Against a robot, `bid 20 120`, `done`, `done` ends day 1 with nothing built. The three seconds' protection applies only when the clock closed the round. Should it apply whenever a round closes?
4. **A restart ends every game,** as README.md says. Players get `The server is shutting down. Goodbye.`, and their keys stop working.

The open question in NOTES.md stands: `report NAME` leaves out a beaten billboard, as it says. Deserting 1,000 games, which took 0.2 seconds, still drops someone else's deserted game, but the owner has already accepted that.
