fn offer(seat: Seat, plot: Mile, dollars: Size) -> Bid { Bid { seat, plot, dollars } }

expect winners([]) == []
expect winners([offer(0, 5, 10), offer(1, 5, 11)]) == [offer(1, 5, 11)]

test "a tie goes to the earlier bid" {
  expect winners([offer(1, 5, 10), offer(0, 5, 10)]) == [offer(1, 5, 10)]
}

test "once an owner has won, their other bids don't stand in anyone's way" {
  expect winners([offer(0, 5, 50), offer(0, 9, 90), offer(1, 5, 1), offer(1, 9, 80)])
    == [offer(0, 9, 90), offer(1, 5, 1)]
}

// With so few plots and prices, most lists have ties and clashes.
type Few = Int where 1 <= it <= 3

test "the auction agrees with a model that counts the price down" (offers: [(Seat, Few, Few)]) {
  bids = offers.map(((seat, plot, dollars)) => offer(seat, plot, dollars))
  var sold = List<Bid>()
  for price in reverse 1..4 {
    for bid in bids {
      is_open = sold.all(sale => sale.seat != bid.seat and sale.plot != bid.plot)
      if bid.dollars == price and is_open { sold.push(bid) }
    }
  }

  expect winners(bids) == sold
}
