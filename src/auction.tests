fn offer(seat: Seat, plot: Mile, dollars: Size) -> Bid { Bid { seat, plot, dollars } }

expect winners([]) == []
expect winners([offer(0, 5, 10), offer(1, 5, 11)]) == [offer(1, 5, 11)]

test "a tie goes to the earlier bid" {
  expect winners([offer(1, 5, 10), offer(0, 5, 10)]) == [offer(1, 5, 10)]
}

test "once an owner has won, their other bids don't stand in anyone's way" {
  expect winners([offer(0, 5, 50), offer(0, 9, 90), offer(1, 5, 1), offer(1, 9, 80)])
    == [offer(0, 9, 90), offer(1, 5, 1)]
}
