// Helpers for scenes, which are tests that run the real main on a simulated network and clock. A
// scene plays inside `with_server`, from main.tests.
import server/scenarios { wait, write_bytes, write_bytes_until }

// Sends text on the named connection, which stays open, and returns what arrives within a second.
pub fn send(connection: Str, text: Str) -> Text {
  write_bytes(connection, text, 1s).bytes().utf8_lossy()
}

pub fn receive(connection: Str) -> Text { send(connection, "") }

// Like `send`, for a reply that may take minutes.
pub fn send_until(connection: Str, text: Str, is_complete: fn(Str) -> Bool) -> Text {
  write_bytes_until(connection, text, 5m, reply => is_complete(reply.bytes().utf8_lossy()))
    .bytes()
    .utf8_lossy()
}

pub fn rejoin_line(transcript: Str) -> Text {
  (_, rest) = transcript.cut_text("come back with: ")
  "{(rest else panic("the transcript has no key")).lines()[0]}\n"
}

// All from the blank line before the last day's report.
pub fn ending_in(transcript: Str) -> Text {
  heading = "\n=== END OF DAY 5 ===\n"
  "{heading}{transcript.cut_text(heading).1 else panic("the transcript has no ending")}"
}

// The lines that rejoin each seat of a duel.
pub data Keys { ann: Text, bob: Text }

// Starts a game between ann and bob, on these two connections and in a room of their own. On seed
// 1, its first auction is for miles 15, 20 and 45.
pub fn start_duel(anns: Str = "ann", bobs: Str = "bob") -> ignorable Keys {
  _ = send(anns, "join ann {anns}\n")
  bob = rejoin_line(send(bobs, "join bob {anns}\nstart\n"))
  Keys { ann: rejoin_line(receive(anns)), bob }
}

// Ann and bob both type `done`. Returns what each is sent as the round closes.
pub fn finish_round() -> (Text, Text) {
  _ = send("ann", "done\n") + receive("bob")
  bobs = send("bob", "done\n")
  (receive("ann"), bobs)
}

// Starts a duel in which ann wins mile 20 and bob mile 45, which opens day 1's building round.
pub fn start_building(anns_bid: Int = 120, bobs_bid: Int = 50) -> ignorable Keys {
  keys = start_duel()
  _ = send("ann", "bid 20 {anns_bid}\n") + send("bob", "bid 45 {bobs_bid}\n")
  _ = finish_round()
  keys
}

// Goes on from `start_building`: ann orders a raise of her lobster, and bob a billboard to hide it.
pub fn order_raise_and_billboard() -> ignorable Keys {
  keys = start_building()
  _ = send("ann", "raise 20 30\n") + send("bob", "billboard 33 30\n")
  keys
}

// Goes on from those orders to day 5's building round.
pub fn reach_the_last_round() -> Keys {
  keys = order_raise_and_billboard()
  for _ in 0..8 { _ = finish_round() }
  keys
}

// Seats four owners, on the connections "ROOM0" to "ROOM3", and returns the lines that rejoin them.
pub fn start_four(room: Str) -> List<Text> {
  joins = List.filled_by(4, seat => send("{room}{seat}", "join p{seat} {room}\n"))
  List.filled_by(4, seat => rejoin_line(joins[seat] + receive("{room}{seat}")))
}

// On seed 1, these four are in the first auction for four owners.
pub const first_plots = [15, 20, 45, 50]
