// The sealed-bid auction. An owner may bid on several plots, but wins at most one a day, so each
// bid only has to be affordable by itself.
import ./road { Mile, Seat }

pub data Bid { seat: Seat, plot: Mile, dollars: Size }

// There's a first plot for everyone, and still a choice for the last.
pub fn plots_on_first_day(owners: Int) -> Int { owners + 1 }

// After that, there's only one for every two owners, rounded down.
pub fn plots_on_later_day(owners: Int) -> Int { owners / 2 }

fn Bid.rules_out(self, other: Bid) -> Bool { @seat == other.seat or @plot == other.plot }

// Takes the bids from the highest down, and skips any whose plot is sold or whose bidder has won.
// Of equal bids, the one that's earlier in `bids` goes first.
pub fn winners(bids: [Bid]) -> List<Bid> {
  // Nobody is held to a bid that they didn't make.
  claim every won in result { bids.has(won) }

  // No plot is sold twice, and nobody buys two.
  claim every i in 0..result.size {
    every j in 0..i {
      result[i].plot != result[j].plot and result[i].seat != result[j].seat
    }
  }

  // A bid loses only if its plot went for as much, or its bidder won with a bid that was as high.
  claim every bid in bids { is_matched(bid, result) }

  ranked = bids.sorted_by(bid => -bid.dollars)
  var accepted = List<Bid>()
  for at, bid in ranked {
    invariant every won in accepted { ranked[..at].has(won) }

    // The ranking is why a bid is only ever ruled out by one that's as high.
    prove every won in accepted { won.dollars >= bid.dollars }
    if not accepted.any(won => won.rules_out(bid)) { accepted.push(bid) }
  }

  accepted
}

spec fn is_matched(bid: Bid, accepted: [Bid]) -> Bool {
  any won in accepted {
    (won.plot == bid.plot or won.seat == bid.seat) and won.dollars >= bid.dollars
  }
}
