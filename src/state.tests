fn State.run_line(edit self, client: ClientId, line: Str) {
  var tx = Tx.for_test()
  @run(edit tx, client, command.parse(line)) catch _ {}
}

test "only the newest deserted games are kept" {
  var state = State { fixed_seed: 1 }, tx = Tx.for_test()
  for _ in 0..max_deserted + 2 {
    client = state.connect(edit tx)
    for line in ["join ann", "robot", "start"] { state.run_line(client, line) }
    state.disconnect(edit tx, client)
  }

  expect (state.contests.size(), state.keys.size()) == (max_deserted, max_deserted)
  expect not state.contests.has(ContestId(2)) and state.contests.has(ContestId(3))
}

type OneOfThree = Int where 0 <= it < 3

type Action =
  | join(in_main: Bool)
  | rejoin(u8)
  | robot
  | start
  | bid(u8)
  | raise(u8)
  | done
  | drop
  | stall

fn State.act(edit self, edit clients: List<ClientId>, who: OneOfThree, action: Action) {
  var tx = Tx.for_test()
  client = clients[who]
  match action {
    :join(in_main) => @run_line(client, "join p{who} {if in_main { "main" } else { "side" }}")
    :rejoin(pick) => {
      keys = @keys.keys()
      if not keys.is_empty() {
        @run_line(client, "rejoin {keys[pick % keys.size].expose()}")
      }
    }
    :robot => @run_line(client, "robot")
    :start => @run_line(client, "start")
    :bid(dollars) => @run_line(client, "bid 20 {dollars}")
    :raise(feet) => @run_line(client, "raise 20 {feet}")
    :done => @run_line(client, "done")
    :drop => {
      @disconnect(edit tx, client)
      clients[who] = @connect(edit tx)
    }
    :stall => {
      _ = tasks.sleep(110s)
      for id in @contests.keys() { @ring_alarm(edit tx, id, Clock.monotonic()) }
    }
  }
}

test "whatever three visitors do, nothing panics and nothing is left behind" (
  steps: [(OneOfThree, Action); 60],
) {
  var state = State { fixed_seed: 1 }, tx = Tx.for_test(), clients = List<ClientId>()
  for _ in 0..3 { clients.push(state.connect(edit tx)) }
  for (who, action) in steps {
    state.act(edit clients, who, action)
    for id in state.contests.keys() {
      players = state.contests.at(id).clients()
      expect state.deserted.has(id) == players.is_empty()
      expect players.all(player => state.places.get(player) == :playing(id))
    }
  }

  for client in clients { state.disconnect(edit tx, client) }
  expect state.places.is_empty() and state.rooms.is_empty()
  expect not state.keys.any((_, id) => not state.deserted.has(id))
}

test "whatever three visitors do, a key is told once, and news stays in its room or game" (
  steps: [(OneOfThree, Action); 60],
) {
  var state = State { fixed_seed: 1 }, tx = Tx.for_test(), clients = List<ClientId>()
  for _ in 0..3 { clients.push(state.connect(edit tx)) }
  for client in clients { _ = state.mail.collect(client) }

  var all_mail = ""
  for (who, action) in steps {
    before = clients.map(client => state.place_for(client))
    state.act(edit clients, who, action)
    after = clients.map(client => state.place_for(client))
    var hung_up = List<OneOfThree>()
    for other, client in clients {
      mail.Outbox { text, is_last } = state.mail.collect(client)
      all_mail.add(text)
      if is_last { hung_up.push(other) }
      is_beside = [before[who], after[who]].any(place => {
        place is not none and (place == before[other] or place == after[other])
      })

      // The clock rings in every game.
      if other != who and not is_beside and action is not :stall { expect text == "" }
    }

    for key in state.keys.keys() { expect all_mail.count(key.expose()) == 1 }

    // The server ends a connection once it has sent its last message.
    for other in hung_up {
      state.act(edit clients, other, :drop)
      expect state.mail.collect(clients[other]).text == "{help.welcome}\n"
    }
  }
}

fn State.place_for(self, client: ClientId) -> Place? { @places.get(client) }
