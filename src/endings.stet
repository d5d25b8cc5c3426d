// The endings of the last games to finish, by the keys of those who played them.
import shared_state { Queue, Table, Visitor }
import ./seat_key { SeatKey }

const max_games = 1000

pub type Endings {
  texts: Table<SeatKey, Text> = Table(),
  games: Queue<List<SeatKey>> = Queue(),  // the keys in `texts`, by game and oldest first
}

pub fn Endings.new() -> Endings { Endings {} }

pub fn Endings.visit_tables(edit self, edit visitor: Visitor) {
  @texts.visit(edit visitor)
  @games.visit(edit visitor)
}

pub fn Endings.get(self, key: SeatKey) -> Str? { @texts.get(key) }

// Keeps the messages that ended one game for each of its keys, and drops the oldest game if there
// are now too many.
pub fn Endings.keep(edit self, endings: [(SeatKey, List<Text>)]) {
  for (key, messages) in endings { @texts.put(key, messages.join("\n")) }
  @games.push_back(endings.map(((key, _)) => key))
  if @games.size() > max_games and @games.pop_front() is some(oldest) {
    for key in oldest { @texts.remove(key) }
  }
}
