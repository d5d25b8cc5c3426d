import server/scenarios
import ./game { Game }
import ./main { with_server }
import ./samples { road_with }
import ./scenes { send }
import ./state { Bench }

test "a robot builds just enough to be seen over a hill, if it can pay and the trade is worth it" {
  var board = Game(["ann", "bob"], 1).board
  board.road = road_with([(10, 25)], [(12, 0, 10), (20, 1, 10)])
  board.day = last_day
  board.travelers = List.filled(11, Traveler { heading: :east, hungry_at: 0 })
  expect choose_raises(board, 1) == [Raise { mile: 20, from: 10, to: 50 }]
  expect choose_raises(board, 0) == []

  board.cash[1] = 39
  expect choose_raises(board, 1) == []

  board.cash[1] = 300
  board.travelers.truncate(10)
  expect choose_raises(board, 1) == []
}

test "a robot hides a rival with the shortest billboard that does it, if it can pay and it pays" {
  // From mile 0, the line to the rival's tip passes 15 ft over the hill that hides the robot's.
  var board = Game(["ann", "bob"], 1).board
  board.road = road_with([(1, 10)], [(3, 1, 10), (7, 0, 145), (60, 1, 10)])
  board.day = last_day
  board.travelers = List.filled(6, Traveler { heading: :east, hungry_at: 0 })
  board.cash[1] = each(20, 300)
  expect choose_billboard(board, 1, []) == Billboard { mile: 1, height: 20 }

  var poorer = copy board
  poorer.cash[1] = 20
  expect choose_billboard(poorer, 1, [Raise { mile: 60, from: 10, to: 11 }]) is none

  board.travelers.truncate(5)
  expect choose_billboard(board, 1, []) is none
}

fn take_every_turn(edit game: Game) {
  for seat in game.board.seats() { take_turn(edit game, seat) }
}

test "the game accepts every order that robots give, and they all open a diner" {
  var game = Game(List.filled(each(2..=4), Text("robot")), each(0..8))
  for _ in 0..last_day {
    take_every_turn(edit game)
    _ = game.close_bidding()
    take_every_turn(edit game)
    expect game.close_building().meals.sum() <= 200
  }

  for seat in game.board.seats() {
    expect game.board.road.spots.any(spot => spot.roadside is :statue(its) and its.owner == seat)
  }
}

// A refused order would stop the round from ever closing.
test "on any hills, and however little cash is left, a robot's orders are accepted" (
  seed: Int,
  first_bid: u8,
) {
  var game = Game(List.filled(each(2..=4), Text("robot")), seed)
  game.bid(0, game.board.plots[0], 300 - Int(first_bid))
  _ = game.close_bidding()
  for day in 1..=last_day {
    take_every_turn(edit game)
    _ = game.close_building()
    if day == last_day { break }
    take_every_turn(edit game)
    _ = game.close_bidding()
  }

  expect game.board.phase is :over
}

test "robots play their turns as soon as the people are done" with scenarios {
  with_server(() => {
    game = send("ann", "join ann\nrobot\nrobot\nrobot\n" + "done\n".repeat(10))
    expect game.contains(">L< ann has $300.\n(P) robo-mabel has")
    expect game.contains("robo-flo raised the teapot")
    expect game.ends_with(" wins!\nType join NAME to play again.\n")
  })
}

test "three robots play a whole game the same way each time" with scenarios {
  with_server(() => {
    transcript = send("ann", "join ann\nrobot\nrobot\nrobot\n" + "done\n".repeat(10))
    opening = transcript.cut_text("=== END OF DAY 1 ===").0
    expect opening.contains("\nMile 4 goes to robo-mabel for $98.\n")
    expect opening.contains("\nMile 15 goes to robo-flo for $138.\n")
    expect opening.contains("\nMile 20 goes to robo-gus for $118.\n")
    expect transcript.ends_with("""

      Billboards: 10 ft at mile 3, 20 ft at mile 5, 30 ft at mile 14,
          20 ft at mile 16, 30 ft at mile 22, 30 ft at mile 36, 10 ft at mile 42,
          30 ft at mile 47.
      >L< ann has $300.
      (P) robo-mabel has $210: 110 ft at mile 4, 20 ft at mile 54.
      [B_ robo-gus has $1032: 90 ft at mile 20, 10 ft at mile 29, 10 ft at mile 34,
          50 ft at mile 59.
      cT/ robo-flo has $1171: 10 ft at mile 11, 100 ft at mile 15, 80 ft at mile 25,
          70 ft at mile 41, 10 ft at mile 65.
      robo-flo wins!
      Type join NAME to play again.\n
      """)
  })
}

test "a person wins a tie with a robot, and loses by a dollar" with scenarios {
  (dollars, sold) = each(
    ("$98", "Mile 15 goes to robo-mabel for $98.\nMile 20 goes to ann for $98.\n"),
    ("97", "Mile 15 goes unsold.\nMile 20 goes to robo-mabel for $98.\n"),
  )
  with_server(() => {
    expect send("ann", "join ann\nrobot\nstart\nbid 20 {dollars}\ndone\n").contains(sold)
  })
}

test "a robot plays from the first seat, when whoever opened the room has left" with scenarios {
  with_server(() => {
    _ = send("ann", "join ann\nrobot\n")
    _ = send("bob", "join bob\n")
    _ = send("ann", "quit\n")
    game = send("bob", "start\ndone\n")
    expect game.contains("You build the pumpkin.") and game.contains("goes to robo-mabel for")
  })
}

test "on twenty seeds, three robots play to the end, and put up billboards" {
  var billboards = 0
  for seed in 0..20 {
    var bench = Bench(seed), transcript = ""
    ann = bench.start_game(["ann"], robots: 3).clients[0]
    for _ in 0..10 {
      bench.say(ann, "done")
      transcript.add(bench.collect(ann).text)
    }

    expect transcript.contains("=== GAME OVER ===")
    billboards += transcript.lines()
      .count(line => line.starts_with("robo-") and line.contains(" put up a "))
  }

  expect billboards > 0
}
