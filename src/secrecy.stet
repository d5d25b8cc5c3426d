// Proves that nobody learns a rival's orders while a round is open. Each proof runs one event
// twice, with different secrets, and compares what one reader is sent. The two at the end are about
// a beaten billboard, which stays secret after its round. Nothing calls this code.
part of contest

// All that can happen to a contest once it has started. Add a case and a proof for each new method
// that the server calls with its Mail.
type Event =
  | moves(ClientId, Move)
  | is_cut_off(ClientId)
  | quits(ClientId)
  | rejoins(ClientId, key: SeatKey)
  | alarm

// One run has the contest's own game, and the other has `other_game` in its place.
pub data Trial {
  contest: Contest,
  other_game: Game,
  mail: Mail,
  tx: Tx,
  now: MonotonicTime,
  reader: ClientId,
}

data Outcome { contest: Contest, mail: Mail, refusal: Refusal? }

// Some moves have proofs of their own, since one for all of them is slow.
pub fn a_bid_tells_nothing(
  trial: Trial,
  client: ClientId,
  plot: Mile,
  dollars: Size,
) -> ProofOnly<Bool> fails nothing {
  claim result

  tells_nothing(trial, :moves(client, :bid(plot, dollars)))
}

pub fn a_raise_tells_nothing(
  trial: Trial,
  client: ClientId,
  mile: Mile,
  feet: Size,
) -> ProofOnly<Bool> fails nothing {
  claim result

  tells_nothing(trial, :moves(client, :raise(mile, feet)))
}

pub fn a_billboard_tells_nothing(
  trial: Trial,
  client: ClientId,
  mile: Mile,
  feet: Size,
) -> ProofOnly<Bool> fails nothing {
  claim result

  tells_nothing(trial, :moves(client, :billboard(mile, feet)))
}

pub fn done_tells_nothing(trial: Trial, client: ClientId) -> ProofOnly<Bool> fails nothing {
  claim result

  tells_nothing(trial, :moves(client, :done))
}

pub fn other_moves_tell_nothing(trial: Trial, client: ClientId, move: Move) -> ProofOnly<Bool>
    fails nothing {
  claim result

  if move is :bid(_, _) | :raise(_, _) | :billboard(_, _) | :done { return proof_only(true) }
  tells_nothing(trial, :moves(client, move))
}

pub fn a_cut_off_tells_nothing(trial: Trial, client: ClientId) -> ProofOnly<Bool> fails nothing {
  claim result

  tells_nothing(trial, :is_cut_off(client))
}

pub fn quitting_tells_nothing(trial: Trial, client: ClientId) -> ProofOnly<Bool> fails nothing {
  claim result

  tells_nothing(trial, :quits(client))
}

pub fn rejoining_tells_nothing(trial: Trial, client: ClientId, key: SeatKey) -> ProofOnly<Bool>
    fails nothing {
  claim result

  tells_nothing(trial, :rejoins(client, key))
}

pub fn the_clock_tells_nothing(trial: Trial) -> ProofOnly<Bool> fails nothing {
  claim result

  tells_nothing(trial, :alarm)
}

inline fn tells_nothing(trial: Trial, event: Event) -> ProofOnly<Bool> {
  real = outcome(trial, trial.contest.game, event)
  imagined = outcome(trial, trial.other_game, event)
  is_round_open = real.contest.game.board.phase == trial.contest.game.board.phase
  proof_only(
    if is_round_open and only_secrets_differ(trial, event) {
      look_alike(real, imagined, trial.reader, event)
    }
  )
}

inline fn outcome(trial: Trial, played: Game, event: Event) -> Outcome {
  var contest = Contest { ..trial.contest, game: played }
  var mail = copy trial.mail
  var tx = copy trial.tx
  match event {
    :moves(client, move) => contest.play(
      edit mail,
      edit tx,
      client,
      move,
      trial.now,
    ) catch refusal {
      return Outcome { contest, mail, refusal }
    }
    :is_cut_off(client) => contest.cut_off(edit mail, edit tx, client, trial.now)
    :quits(client) => contest.quit(edit mail, edit tx, client, trial.now)
    :rejoins(client, key) => _ = contest.rejoin(edit mail, edit tx, client, key, trial.now)
    :alarm => contest.ring_alarm(edit mail, edit tx, trial.now)
  }

  Outcome { contest, mail, refusal: none }
}

// The games have the same board, and the same orders for the reader's own seat. That includes a
// seat whose key the reader is giving now.
spec fn only_secrets_differ(trial: Trial, event: Event) -> Bool {
  identical(trial.other_game.board, trial.contest.game.board)
    and every person in trial.contest.people {
      is_readers = person.client() == trial.reader or event == :rejoins(trial.reader, person.key)
      if is_readers {
        game.has_same_orders(trial.other_game, trial.contest.game, person.seat)
      }
    }
}

spec fn look_alike(a: Outcome, b: Outcome, reader: ClientId, event: Event) -> Bool {
  is_readers_move = event is :moves(client, _) and client == reader
  is_told_the_same = a.mail.outbox_of(reader) == b.mail.outbox_of(reader)
    and (not is_readers_move or a.refusal == b.refusal)

  // No secret is put where a later event could show it.
  keeps_the_same = identical(a.contest.game.board, b.contest.game.board)
    and identical(a.contest, Contest { ..b.contest, game: a.contest.game })

  is_told_the_same and keeps_the_same
}

// Whoever's side it's from, a report tells nothing of a rival's billboard that wasn't built.
pub proof fn beaten_billboards_stay_secret(a: Day, b: Day, reader: Seat, owner: Seat) {
  require identical(a, Day { ..b, lost_miles: a.lost_miles })
  require a.lost_miles[reader] == b.lost_miles[reader]

  claim report.for_day(a, reader, owner) == report.for_day(b, reader, owner)
}

// Nor does an ending.
pub proof fn endings_keep_secrets(a: Day, b: Day, overview: Str, reader: Seat) {
  require identical(a, Day { ..b, lost_miles: a.lost_miles })
  require a.lost_miles[reader] == b.lost_miles[reader]

  claim report.end_of_day(a, overview, reader) == report.end_of_day(b, overview, reader)
}
