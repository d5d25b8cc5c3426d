fn State.run_line(edit self, client: ClientId, line: Str) {
  var tx = Tx.for_test()
  @run(edit tx, client, command.parse(line)) catch _ {}
}

test "only the newest deserted games are kept" {
  var state = State { fixed_seed: 1 }, tx = Tx.for_test()
  for _ in 0..max_deserted + 2 {
    client = state.connect(edit tx)
    for line in ["join ann", "robot", "start"] { state.run_line(client, line) }
    state.disconnect(edit tx, client)
  }

  expect (state.contests.size(), state.keys.size()) == (max_deserted, max_deserted)
  expect not state.contests.has(ContestId(2)) and state.contests.has(ContestId(3))
}

type OneOfThree = Int where 0 <= it < 3

type Action =
  | join(in_main: Bool)
  | rejoin(u8)
  | robot
  | start
  | bid(u8)
  | raise(u8)
  | done
  | drop
  | stall

test "whatever three visitors do, nothing panics and nothing is left behind" (
  steps: [(OneOfThree, Action); 60],
) {
  var state = State { fixed_seed: 1 }, tx = Tx.for_test(), clients = List<ClientId>()
  for _ in 0..3 { clients.push(state.connect(edit tx)) }
  for (who, action) in steps {
    client = clients[who]
    match action {
      :join(in_main) =>
        state.run_line(client, "join p{who} {if in_main { "main" } else { "side" }}")
      :rejoin(pick) => {
        keys = state.keys.keys()
        if not keys.is_empty() { state.run_line(client, "rejoin {keys[pick % keys.size]}") }
      }
      :robot => state.run_line(client, "robot")
      :start => state.run_line(client, "start")
      :bid(dollars) => state.run_line(client, "bid 20 {dollars}")
      :raise(feet) => state.run_line(client, "raise 20 {feet}")
      :done => state.run_line(client, "done")
      :drop => {
        state.disconnect(edit tx, client)
        clients[who] = state.connect(edit tx)
      }
      :stall => {
        _ = tasks.sleep(110s)
        for id in state.contests.keys() { state.ring_alarm(edit tx, id, Clock.monotonic()) }
      }
    }

    for id in state.contests.keys() {
      players = state.contests.at(id).clients()
      expect state.deserted.has(id) == players.is_empty()
      expect players.all(player => state.places.get(player) == :playing(id))
    }
  }

  for client in clients { state.disconnect(edit tx, client) }
  expect state.places.is_empty() and state.rooms.is_empty()
  expect not state.keys.any((_, id) => not state.deserted.has(id))
}
