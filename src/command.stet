// What a player can type.
import ./refusal { Refusal, because }

pub type Command = help | quit

pub fn parse(line: [u8]) -> Command fails Refusal {
  match line.utf8_lossy().lower_ascii().words().list() {
    ["help"] => :help
    ["quit"] => :quit
    else => fail because("that isn't a command. Type: help")
  }
}

expect parse("  HELP ") == :help
expect parse([0xff, 0]) fails Refusal { .. }
