// A rival is sent just the same, whatever I've ordered in secret.
import server/scenarios { close }
import ./main { with_server }
import ./scenes { Keys, first_plots, reach_the_last_round, receive, send, start_duel, start_four }

test "a rival sees exactly the same, whatever secret orders I give" with scenarios {
  with_server(() => {
    start_duel("busy", "rival")
    start_duel("idle", "control")
    _ = send("busy", "bid 15 77\nbid 20 299\nbid 15 0\nbid 20 9\ndone\n")
    _ = send("idle", "done\n")
    probe = "look\nsurvey 20\nbid 20 1\nbid 45 2\nlook\n"
    expect send("rival", probe) == send("control", probe)

    _ = send("idle", "bid 20 9\n")
    expect send("rival", "done\n") == send("control", "done\n")
    _ = send("busy", "raise 20 140\nraise 20 90\n")
    second_probe = "look\nsurvey 20\nsurvey 45 30\nraise 45 10\nraise 20 10\nlook\n"
    expect send("rival", second_probe) == send("control", second_probe)
  })
}

// Sends the same text from one seat of two games, which have to answer alike.
fn send_in_both(seat: Int, text: Str) -> Text {
  reply = send("busy{seat}", text)
  expect reply == send("idle{seat}", text)
  reply
}

test "no rival sees my losing bids, or my plan as I leave and come back, whichever seat is mine"
    with scenarios {
  me = each(0..4)
  rivals = [0, 1, 2, 3].filter(seat => seat != me)
  with_server(() => {
    keys = [start_four("busy"), start_four("idle")]
    for plot in first_plots { _ = send("busy{me}", "bid {plot} 7\n") }
    _ = send("idle{me}", "bid {first_plots[me]} 9\ndone\n")
    _ = send("busy{me}", "bid {first_plots[me]} 9\ndone\n")
    for seat in rivals {
      _ = send_in_both(seat, "look\nbid {first_plots[seat]} 8\ndone\n")
    }

    mine = first_plots[me]
    expect send("busy{me}", "raise {mine} 140\n").ends_with("up to 150 ft for $290.\n")
    for room in ["busy", "idle"] { close("{room}{me}") }
    for seat in rivals {
      surveys = first_plots.map(plot => "survey {plot} 20\n").join("")
      seen = send_in_both(seat, "look\n{surveys}raise {mine} 1\nraise {first_plots[seat]} 5\n")
      expect seen.contains("p{me} was cut off") and seen.count("would sell") == 4
    }

    expect send("busy{me}", keys[0][me]).contains("up to 150 ft for $290.")
    _ = send("idle{me}", keys[1][me])
    for seat in rivals {
      expect send_in_both(seat, "done\n").starts_with("p{me} is back.")
    }
  })
}

test "no rival ever learns of my billboard if it loses, whichever seat is mine" with scenarios {
  me = each(0..4)
  rivals = [0, 1, 2, 3].filter(seat => seat != me)
  with_server(() => {
    _ = start_four("busy") + start_four("idle")
    for seat in 0..4 { _ = send_in_both(seat, "bid {first_plots[seat]} 9\ndone\n") }
    expect send("busy{me}", "billboard 33 59\n").ends_with("for $59.\n")
    for room in ["busy", "idle"] { _ = send("{room}{me}", "done\n") }
    for seat in rivals {
      _ = send_in_both(
        seat,
        "look\nsurvey 20 30\nscout 60\nbillboard 33 0\nbillboard 33 60\ndone\n",
      )
    }

    for seat in rivals {
      expect send_in_both(seat, "look\n").contains("60 ft at mile 33")
      reports = send_in_both(seat, "report\nreport p0\nreport p1\nreport p2\nreport p3\n")
      expect reports.count("=== END OF DAY 1 ===") == 5
    }

    beaten = "Your billboard at mile 33 wasn't built"
    expect receive("busy{me}").contains(beaten)
    for line in ["report", "report p{me}"] { expect send("busy{me}", "{line}\n").contains(beaten) }
    expect not send("busy{me}", "report p{rivals[0]}\n").contains("wasn't built")
  })
}

test "only my own ending tells of my beaten billboard" with scenarios {
  with_server(() => {
    var anns_endings = List<Text>()
    for is_beaten in [true, false] {
      Keys { ann: anns_key, bob: bobs_key } = reach_the_last_round()
      _ = send("bob", if is_beaten { "billboard 10 10\ndone\n" } else { "done\n" })
      close("bob")
      _ = send("ann", "billboard 10 20\ndone\n")
      anns_endings.push(send("ann", anns_key))
      expect send("bob", bobs_key)
          .contains("\nYour billboard at mile 10 wasn't built, since a rival's took the spot.\n")
        == is_beaten
    }

    expect anns_endings[0] == anns_endings[1] and anns_endings[0].contains("ann has $1714")
  })
}
