#!/usr/bin/env python3
"""Lets rounds' clocks run out on the built server. That takes minutes, so the gate leaves it out.

    stet build && slow/clocks.py tmp/main
"""
import asyncio
import resource
import signal
import subprocess
import sys
from collections import Counter

TOO_LATE = "Sorry, that round has just closed, and this is a new one.\n"
ACCEPTED = "bob is done. Waiting for ann.\n"


class Player:
    def __init__(self, reader, writer):
        self.reader, self.writer = reader, writer

    def say(self, line):
        self.writer.write(line.encode() + b"\n")

    async def next_line(self, *texts):
        """Returns the next line that has one of `texts`."""
        while line := (await self.reader.readline()).decode():
            if any(text in line for text in texts):
                return line
        raise AssertionError(f"the server hung up before {texts}")

    async def finish_turn(self):
        self.say("done")
        return await self.next_line("Sorry", "bob is done")


async def connect(port, line, reply):
    player = Player(*await asyncio.open_connection("127.0.0.1", port))
    player.say(line)
    await player.next_line(reply)
    return player


async def start_clocks(port, count):
    """Opens games with two robots each, and has every ann finish day 1's building at once."""
    games = []
    for room in range(count):
        ann = await connect(port, f"join ann room{room}", "Waiting:")
        bob = await connect(port, f"join bob room{room}\nrobot\nrobot\ndone", "bob is done")
        ann.say("done")
        await bob.next_line("BUILDING")
        games.append((ann, bob))
    for ann, _ in games:
        ann.say("done")
    return games


async def expect_of_each_bob(games, play, expected):
    replies = Counter(await asyncio.gather(*(play(bob) for _, bob in games)))
    assert replies == {expected: len(games)}, replies


async def many_clocks_run_out_together(_server, port):
    async def play(bob):
        await bob.next_line("closes in 120 seconds")
        assert await bob.next_line("closes in") == "This round closes in 20 seconds.\n"
        await bob.next_line("Time's up.")
        late = await bob.finish_turn()
        await asyncio.sleep(4)
        return late, await bob.finish_turn()

    await expect_of_each_bob(await start_clocks(port, 400), play, (TOO_LATE, ACCEPTED))


async def a_flood_delays_every_line(_server, port):
    """With 2,000 connections scouting, a line can wait for over three seconds to be read."""
    flooders = [
        await connect(port, f"join flooder flood{room}\nrobot\nstart\ndone", "BUILDING")
        for room in range(2000)
    ]
    games = await start_clocks(port, 10)
    await asyncio.sleep(115)
    for flooder in flooders:
        flooder.say("scout 60\n" * 300)

    async def play(bob):
        await bob.next_line("Time's up.")
        return await bob.finish_turn()

    await expect_of_each_bob(games, play, TOO_LATE)


async def the_server_is_paused(server, port):
    """It's stopped from before the warning until after the deadline, and again as time is up."""
    [(_, bob)] = await start_clocks(port, 1)
    await bob.next_line("closes in 120 seconds")
    server.send_signal(signal.SIGSTOP)
    await asyncio.sleep(130)
    server.send_signal(signal.SIGCONT)
    assert await bob.next_line("") == "This round closes in 0 seconds.\n"
    assert await bob.next_line("") == "Time's up.\n"

    server.send_signal(signal.SIGSTOP)
    asyncio.get_running_loop().call_later(5, server.send_signal, signal.SIGCONT)
    await asyncio.sleep(1)
    assert await bob.finish_turn() == TOO_LATE


async def on_a_new_server(check):
    command = [sys.argv[1], "--listen", "127.0.0.1:0", "--seed", "1"]
    server = subprocess.Popen(command, stdout=subprocess.PIPE, text=True)
    try:
        port = int(server.stdout.readline().rpartition(":")[2])
        await asyncio.wait_for(check(server, port), 400)
        print(f"passed: {check.__name__}")
    finally:
        server.kill()


_, most_files = resource.getrlimit(resource.RLIMIT_NOFILE)
resource.setrlimit(resource.RLIMIT_NOFILE, (most_files, most_files))
for check in [many_clocks_run_out_together, a_flood_delays_every_line, the_server_is_paused]:
    asyncio.run(on_a_new_server(check))
