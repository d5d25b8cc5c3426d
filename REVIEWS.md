# Reviews

## 2027-01-09, at 97f3f89
**No bug found.**

### What was tried
All of it was on the built server, over real sockets and on the real clock.
- **The rules.** 1,200 random games on 400 seeds, with two to four people and robots, were checked against a separate model that took only the hills, plots and travelers from the program, and the robots' orders from what players were told. Every sale, balance, winner and day's report agreed, as did 13,000 surveys, 4,700 scouts and 89,000 `report NAME`s. The games had tied bids, orders at each limit, 1,300 beaten billboards and 1,150 that came down, and players who were cut off, quit or were replaced in mid-round. No order sent a rival anything.
- **Odd text.** Names like `your`, `done` and `0`, huge and signed numbers, control bytes, lines of 256 and 257 bytes, CR LF, an unfinished last line, a whole game sent at once, and an HTTP request.
- **Callers.** A stranger in a room, wrong and stale keys, 40 connections using one key at once, a rival who never reads, 30 minutes of silence while news arrives, and a restart.
- **Load.** 3,000 games on one connection, and 9,000 games open at once. With 500 connections flooding the server with scouts, 50 games' clocks all closed their rounds within 122 seconds, and still refused a late `done`.

### For the owner to decide
Each of these looks deliberate, but could hurt a player.
1. **Someone who's away when the game ends never learns who won.** In day 5's building round, bob types `done` and is cut off, and ann types `done`. His `rejoin KEY` a moment later gets `No game in progress has that key. Goodbye.`, as a mistyped key does. Ann can't read day 5's report again either. Should a finished game's result be kept for a while?
2. **`survey` leaves out your ordered raise of the statue that you survey.** On seed 1 against a robot, ann wins mile 20 for $120 and types `raise 20 30`. Then `survey 20` says `With a 10 ft lobster` and `ann would sell 92 meals today in all`, where her order would sell 95. A survey's feet take the place of the order, but NOTES.md says only that `survey` counts your raises. Should a survey with no feet show the ordered height?
3. **A `done` that's typed twice can throw away a building round.** Against a robot, `bid 20 120`, `done`, `done` ends day 1 with nothing built. The three seconds' protection applies only when the clock closed the round. Should it apply whenever a round closes?
4. **A restart ends every game,** as README.md says. Players get `The server is shutting down. Goodbye.`, and their keys stop working.

The open question in NOTES.md stands: `report NAME` leaves out a beaten billboard, as it says. Deserting 1,000 games, which took 0.2 seconds, still drops someone else's deserted game, but the owner has already accepted that.

## 2027-01-09, at 1ecf06f
**One bug found.** It shows only when a few hundred games' clocks run out together.

### Bug: a late `done` is accepted, and ends the player's turn in the next round
- **Input.** On seed 1, open 400 games, each in its own room: `join ann ROOM`, `join bob ROOM`, `robot`, `robot`. Both people type `done` in day 1's auction. In the building round, every ann types `done` within the same second, and the bobs let the clock run out. Each bob sends `done` as soon as he gets `Time's up.` Nobody floods the server.
- **Right answer.** Every bob gets `Sorry, that round has just closed, and this is a new one.` NOTES.md says, "For three seconds after the clock closes a round, `done` is refused."
- **What happened.** 198 of the bobs got `bob is done. Waiting for ann.`, less than 0.05 seconds after `Time's up.`, and so were done with day 2's auction before they had seen it. In the one game that I followed, ann's `done` then closed it, the robots bought both plots, and bob's bid got `Sorry, today's auction is over.`
- **How many games it takes.** On four cores, a second run of 400 had 202 wrong, 250 games had 44, and 100 had none. With the anns' `done`s spread over five seconds, 600 games had 103. In the runs of 400 and 600, the last rounds closed about 126 seconds after `This round closes in 120 seconds.`

### What else was tried
All of it was on the built server and the real clock, and none of it found a bug.
- **Pictures.** On 7,500 boards from 500 random games, with 12-letter names and up to 18 billboards, every statue, billboard and `$` was drawn where the text says, and the lists broke as NOTES.md says. The strips of captured miles agreed with 2,300 reports. README.md's picture is what its sample day prints.
- **Orders and secrets.** 300 auctions had all 20 possible bids, tied or nearly so, and some sent twice. In 50 games, a rival's losing bids and beaten billboards changed no byte of what the other player was sent, from start to end. A rival's bids didn't measurably change how long a reply took.
- **Clocks.** Being cut off just inside and just outside the two minutes, both players cut off at once, a late `done` after a rejoin, and a last day closed by the clock. Twenty games closed on time and refused a late `done` while 400 connections kept robots playing.
- **Callers.** A line typed a byte at a time over two minutes while news arrived, the server's output sent back to it, the largest amounts and seeds, and bad options. Memory stayed at 8 MB or less through 40,000 visitors who came and left.

### For the owner to decide
The last review's four questions still stand, and these are new.
1. **A full server turns away a player's `rejoin`,** even when their own dead connection holds one of its places. With room for 63 connections, all in use, bob's second one got `The server is full. Try again later.` before he could give his key. His rounds run out meanwhile, and a dead connection can last 30 minutes. Should a few places be kept for rejoining?
2. **After the server has been paused, the warning overstates the time left.** Stopped for 130 seconds during a round's clock and then continued, it sent `This round closes in 20 seconds.`, and `Time's up.` one second later. Should a warning always be followed by its 20 seconds, though the deadline would then move?
