// The Bigger Lobster: a building game that players reach over TCP, a line at a time.
import cli
import net
import system
import tasks
import server/listener
import ./contest { Contest }
import ./game { Game }
import ./seat_key { SeatKey }
import ./state { Shared, State }
import ./talk

// Secret orders are read only by the methods that secrecy.stet covers.
claim never uses Game.bids_of except [Contest.play, Contest.rejoin]
claim never uses Game.plan_of except [Contest.play, Contest.rejoin]

// Closing a copy of a game would show its orders too.
claim never uses Game.close_bidding except [Contest.close_round]
claim never uses Game.close_building except [Contest.close_round]

// An order comes only from a player's move, or from a robot as a round closes.
claim never uses Game.bid except [Contest.play, Contest.close_round]
claim never uses Game.raise except [Contest.play, Contest.close_round]
claim never uses Game.order_billboard except [Contest.play, Contest.close_round]

// A key is spelled out only as its game begins.
claim never uses SeatKey.expose except [Contest.announce_start]

// A game is told the time as it is when its own change runs. A reading that was taken earlier, or
// for another game, can be seconds old on a busy server. Whatever may end a game also has to go
// through `advance`, which then finishes it.
claim before Contest.ring_alarm(now: now) inside State.advance { is_fresh(now) }
claim before Contest.play(now: now) inside State.advance { is_fresh(now) }
claim before Contest.quit(now: now) inside State.advance { is_fresh(now) }
claim before Contest.cut_off(now: now) inside State.advance { is_fresh(now) }
claim before Contest.rejoin(now: now) inside State.run { is_fresh(now) }

spec fn is_fresh(now: MonotonicTime) -> Bool { last Clock.monotonic returned now }

data Options is cli.Cli {
  listen: net.Address,  // where players connect
  seed: Int?,           // gives every game the same hills, plots and travelers
}

fn main() {
  system.private_file_modes()
  Options { listen: address, seed } = cli.read<Options>("bigger-lobster")
  with Shared = state.new(seed) {
    has_listened = listener.serve(
      address.host,
      address.port,
      talk.options,
      port => Console.line("listening on {address.line_with_port(port)}"),
      connection => talk.handle_connection(edit connection),
      talk.send_goodbye,
      background: state.keep_time,
    )
    if not has_listened { tasks.quit(1) }
  }
}
