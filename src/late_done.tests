import tasks
import server/scenarios { close, main_host, wait }
import ./main { with_server }
import ./refusal { because }
import ./scenes { Keys, finish_round, receive, send, send_until, start_duel }
import ./state { Bench }

const too_late: Text = "Sorry, that round has just closed, and this is a new one.\n"

// Returns as bob gets `Time's up.`
fn run_out_bobs_clock() -> ignorable Keys {
  keys = start_duel()
  _ = send("ann", "done\n")
  expect send_until("bob", "", seen => seen.contains("Time's up.")).contains("=== SOLD ===")
  keys
}

test "a late done is refused, even if the server takes five seconds to read it" with scenarios {
  with_server(() => {
    run_out_bobs_clock()
    main_host().pause(5s)
    expect send_until("bob", "done\n", seen => seen != "") == too_late
    expect send("bob", "done\n").starts_with("bob is done.")
  })
}

type UnderThreeSeconds = Int where 0 <= it <= 28  // tenths of a second

test "however the server stalls, a done is refused for three seconds after time is up" (
  stall_at: UnderThreeSeconds,
  stall_tenths: u8,
  done_at: UnderThreeSeconds,
  lines_ahead: u8,
) with scenarios {
  with_server(() => {
    run_out_bobs_clock()
    lines = "bid 20 1\n".repeat(lines_ahead % 4) + "done\n"
    (_, reply) = tasks.all(
      () => {
        _ = tasks.sleep(100ms * stall_at)
        main_host().pause(100ms * stall_tenths)
      },
      () => {
        _ = tasks.sleep(100ms * done_at)
        send_until("bob", lines, seen => seen.count("\n") >= lines.count("\n"))
      },
    )

    expect reply.ends_with(too_late)
    wait(30s)
    expect send("bob", "done\n").starts_with("bob is done.")
  })
}

test "a done that's finished after the three seconds counts, even if it was begun in them"
    with scenarios {
  with_server(() => {
    run_out_bobs_clock()
    expect send("bob", "do") == ""
    wait(2s)
    expect send("bob", "ne\n").starts_with("bob is done.")
  })
}

test "in the three seconds, news still comes and a connection still ends as usual" with scenarios {
  is_too_long = each(false, true)
  with_server(() => {
    run_out_bobs_clock()
    _ = receive("ann")
    if is_too_long {
      expect send("bob", "x".repeat(300)) == "That line is too long. Goodbye.\n"
    } else {
      close("bob")
    }

    expect receive("ann") == "bob was cut off, and may be back.\n"
  })
}

test "the clock doesn't count as input from a quiet player" with scenarios {
  with_server(() => {
    run_out_bobs_clock()
    wait(28m + 10s)
    expect receive("bob").ends_with("You've been quiet for too long. Goodbye.\n")
  })
}

test "a rejoin doesn't shorten or lengthen the three seconds" with scenarios {
  with_server(() => {
    key = run_out_bobs_clock().bob
    wait(2s)
    expect send("bob-again", key + "done\n").ends_with(too_late)
    wait(1s)
    expect send("bob-again", "done\n").starts_with("bob is done.")
  })
}

test "a game that the clock ends doesn't make a done late in my next one" with scenarios {
  with_server(() => {
    start_duel()
    for _ in 0..9 { _ = finish_round() }
    _ = send("ann", "done\n") + send_until("bob", "", seen => seen.contains("play again"))
    expect send("bob", "join bob\nrobot\nstart\ndone\n").contains("DAY 1 OF 5: BUILDING")
  })
}

test "a done is late until its connection has caught up with every Time's up, however long it takes" {
  var bench = Bench()
  [ann, bob] = bench.start_game(["ann", "bob"]).clients else panic("two were seated")
  late = because("that round has just closed, and this is a new one.")
  for _ in 0..2 {
    bench.run(ann, "done")
    _ = tasks.sleep(2m)
    for _ in 0..2 { bench.ring_alarms() }
    _ = tasks.sleep(1m)
    bench.catch_up(ann)

    // The second time around, this is the end of the earlier one.
    bench.wait_out_late_mark(bob)
    expect bench.run(bob, "done") fails late
    bench.collect(bob)
    expect bench.run(bob, "done") fails late
  }

  // The three seconds don't end by themselves.
  bench.state.mail.late_mark_to_edit(bob).note_written(Clock.monotonic())
  _ = tasks.sleep(1m)
  expect bench.run(bob, "done") fails late
  bench.wait_out_late_mark(bob)
  bench.run(bob, "done")
}
