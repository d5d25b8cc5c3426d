#!/usr/bin/env python3
"""Plays the built server over real sockets."""
import os
import re
import socket
import subprocess
import time
from concurrent.futures import ThreadPoolExecutor

PORT = int(os.environ["PORT"])
SERVE = [os.environ["PROGRAM"], "--listen", f"127.0.0.1:{PORT}"]


class Player:
    def __init__(self, name):
        self.name = name
        self.socket = socket.create_connection(("127.0.0.1", PORT), timeout=60)
        self.lines = self.socket.makefile("r")

    def say(self, line):
        self.socket.sendall(line.encode() + b"\n")

    def hang_up(self):
        self.lines.close()
        self.socket.close()

    def read_until(self, *texts):
        """Returns all that arrives, up to the end of the first line that has one of `texts`."""
        seen = ""
        for line in self.lines:
            seen += line
            if any(text in line for text in texts):
                return seen
        raise AssertionError(f"the server hung up before {texts}, after:\n{seen}")

    def ask_for_report(self, name):
        """A refused line marks the reply's end. News of a rival's `done` may come on either side."""
        self.say(f"report {name}\n?")
        seen = self.read_until("isn't a command")
        return re.sub(r".*(is done\.|round closes in|isn't a command).*\n", "", seen)


def check_reports(player, mascot, board):
    """Asks for the report that `board` holds again, and then for it from each owner's side."""
    sent = re.search(r"\n=== END OF DAY.*?\n(?=\n===)", board, re.S)[0]
    assert player.ask_for_report("") == sent, board
    for name, sold in re.findall(r"(\S+) sold (\d+) meals? for", sent):
        side = player.ask_for_report(name)
        whose = f"Your {mascot}" if name == player.name else rf"{name}'s \w+"
        assert sum(map(int, re.findall(rf"{whose} at mile \d+ sold (\d+)", side))) == int(sold), side
        assert side == sent if name == player.name else "wasn't built" not in side, side


def play_to_the_end(player, style):
    """Bids on every plot, raises every statue, orders billboards and checks each day's books."""
    mascot = re.search(r"You build the (\w+)", player.read_until("You build"))[1]
    cash = 300
    board = player.read_until("Type: survey")
    for day in range(5):
        for plot in re.findall(r"mile (\d+)", re.search(r"For sale.*", board)[0]):
            player.say(f"survey {plot}\nbid {plot} {min(cash, 1 + (style * int(plot)) % 90)}")
        player.say("done")
        board = player.read_until("Type: survey")
        cash -= sum(map(int, re.findall(rf"goes to {player.name} for \$(\d+)", board)))
        holdings = re.search(rf"{player.name} has \$(\d+)(.*(\n    .*)*)", board)
        assert int(holdings[1]) == cash >= 0, board

        for mile in re.findall(r"mile (\d+)", holdings[2]):
            player.say(f"raise {mile} {style % 45}")
        # Rivals often pick the same mile, and it may be a later auction's plot.
        player.say(f"scout 60\nbillboard {(style // 2 + 5 * day) % 72} {10 + style % 51}\ndone")
        board = player.read_until("Type: survey", "play again")
        orders = ["none", *re.findall(r"Your secret orders: (.*)", board)][-1]
        is_ordered = "billboard" in orders
        is_beaten = "wasn't built" in board
        assert (f"{player.name} put up" in board) == (is_ordered and not is_beaten), board
        prices = [int(price) for price in re.findall(r"\$(\d+)", orders)]
        spent = int(re.search(rf"{player.name} sold .* spent \$(\d+)", board)[1])
        assert spent == sum(prices[:-1] if is_beaten else prices), board
        sold = [int(meals) for meals in re.findall(r"sold (\d+) meals? for", board)]
        assert sum(sold) + int(re.search(r"(\d+) travelers? left", board)[1]) == 200, board
        meals = sum(map(int, re.findall(rf"Your {mascot} at mile \d+ sold (\d+)", board)))
        cash += 4 * meals - spent
        assert re.search(rf"{player.name} has \${cash}\b", board), board
        if day < 4:
            check_reports(player, mascot, board)
    assert "GAME OVER" in board


def many_games_at_once():
    """Fifty full games, of which every other one has two robots."""
    players = []
    for room in range(50):
        for seat in range(2 if room % 2 else 4):
            players.append(Player(f"p{seat}"))
            players[-1].say(f"join p{seat} room{room}")
            if seat < 3:
                players[-1].read_until("Waiting:")
        if room % 2:
            players[-1].say("robot\nrobot")
    with ThreadPoolExecutor(len(players)) as pool:
        list(pool.map(play_to_the_end, players, range(len(players))))


def a_cut_off_is_waited_for_and_a_quit_is_not():
    """Bob's connection is reset, and later he quits and hangs up without waiting for a reply."""
    ann, bob = Player("ann"), Player("bob")
    ann.say("join ann leaving")
    ann.read_until("Waiting:")
    bob.say("join bob leaving\nstart")
    key = re.search(r"rejoin \w+", bob.read_until("rejoin"))[0]
    bob.say("done")
    ann.read_until("bob is done.")
    bob.hang_up()  # With replies still unread, this resets the connection.
    ann.read_until("bob was cut off, and may be back.")
    ann.say("done\ndone")
    assert "DAY 1 OF 5: BUILDING" in ann.read_until("ann is done. Waiting for bob.")

    bob = Player("bob")
    bob.say(key)
    ann.read_until("bob is back.")
    bob.read_until("This round closes")
    bob.say("quit")
    bob.hang_up()
    news = ann.read_until("===", "cut off")
    assert news == "bob has left.\n\n=== END OF DAY 1 ===\n", news


def the_last_thousand_endings_are_kept():
    """The same four connections play every game, so the endings mustn't count as their memory."""
    players = [Player(f"twelvechars{seat}") for seat in range(4)]
    games = []
    for _ in range(1001):
        for player in players:
            player.say(f"join {player.name} endings")
        openings = [player.read_until("Type: survey") for player in players]
        key = re.search(r"rejoin \w+", openings[-1])[0]
        for prompt in ["Type: survey"] * 9 + ["play again"]:
            for player in players:
                player.say("done")
            sent = [player.read_until(prompt) for player in players]
        games.append((key, sent[-1][sent[-1].index("\n=== END OF DAY 5") :]))

    for key, ending in games[1:]:
        players[0].say(key)
        assert players[0].read_until("play again") == ending
    players[0].say(games[0][0])
    assert players[0].lines.read() == "No game in progress has that key. Goodbye.\n"


def a_flood_that_never_reads_delays_nobody():
    flooder, other = Player("flooder"), Player("other")
    flooder.say("join flooder flood\nrobot\nstart" + "\nlook" * 10_000)
    other.say("join other calm\nrobot\nstart")
    play_to_the_end(other, 7)


def a_busy_server_still_lets_players_in(is_scouting=False):
    """Queues up many minutes' worth of surveys or scouts, and has visitors arrive meanwhile."""
    flooders = [Player("flooder") for _ in range(500)]
    plots = []
    for room, flooder in enumerate(flooders):
        flooder.say(f"join flooder flood{room}\nrobot\nstart")
        plots.append(re.search(r"For sale.*?mile (\d+)", flooder.read_until("For sale"))[1])
        if is_scouting:
            flooder.say("done")
            flooder.read_until("BUILDING")
    for flooder, plot in zip(flooders, plots):
        flooder.say(("scout 60\n" if is_scouting else f"survey {plot}\n") * 3000)

    # They all stay connected, so that none gets in just because another has left.
    visitors = []
    for room in range(30):
        time.sleep(0.1)
        arrived = time.monotonic()
        visitors.append(Player("ann"))
        visitors[-1].say(f"join ann late{room}")
        visitors[-1].read_until("Waiting:")
        waited = time.monotonic() - arrived
        assert waited < 10, f"visitor {room} heard nothing for {waited:.0f} s"


def a_second_server_cannot_take_the_address():
    second = subprocess.run(SERVE, capture_output=True, text=True, timeout=60)
    assert second.returncode == 1 and "the address is already in use" in second.stderr, second


def on_a_new_server(*checks):
    server = subprocess.Popen(SERVE, stdout=subprocess.PIPE, text=True)
    try:
        assert server.stdout.readline().startswith("listening on")
        for check in checks:
            check()
        server.terminate()
        assert server.wait(10) == 0
    finally:
        server.kill()


on_a_new_server(
    a_second_server_cannot_take_the_address,
    many_games_at_once,
    a_cut_off_is_waited_for_and_a_quit_is_not,
    the_last_thousand_endings_are_kept,
    a_flood_that_never_reads_delays_nobody,
)

# What the listener does under load depends on the connections that it has had before.
on_a_new_server(a_busy_server_still_lets_players_in)
on_a_new_server(lambda: a_busy_server_still_lets_players_in(is_scouting=True))
