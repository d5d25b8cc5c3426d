// What a player can type.
import ./refusal { Refusal, because }
import ./room { Name, max_name_size }

const default_room: Name = "main"

pub type Command = help | quit | join(name: Name, room: Name) | robot | start | move(Move)

// The commands that need a game.
pub type Move = look

pub fn parse(line: [u8]) -> Command fails Refusal {
  match line.utf8_lossy().lower_ascii().words().list() {
    ["help"] => :help
    ["quit"] => :quit
    ["join", name] => :join(parse_name(name), default_room)
    ["join", name, room_name] => :join(parse_name(name), parse_name(room_name))
    ["join", ..] => fail because("it goes: join NAME, or join NAME ROOM")
    ["robot"] => :robot
    ["start"] => :start
    ["look"] => :move(:look)
    else => fail because("that isn't a command. Type: help")
  }
}

fn parse_name(word: Str) -> Name fails Refusal {
  Name.of(word) else fail because("a name is 1 to {max_name_size} letters or digits.")
}

expect parse("  HELP ") == :help
expect parse([0xff, 0]) fails Refusal { .. }
expect parse("join Ann") == :join("ann", "main")
expect parse("join {each("robo-gus", "a\u{1b}c", "thirteenchars", "é")}") fails Refusal { .. }
