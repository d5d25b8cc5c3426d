// What a player can type.

pub type Command = help | quit

// A command that isn't carried out. `reason` is sent to the player.
pub data Refusal { reason: Text }

pub fn parse(line: [u8]) -> Command fails Refusal {
  match line.utf8_lossy().lower_ascii().words().list() {
    ["help"] => :help
    ["quit"] => :quit
    else => fail Refusal { reason: "that isn't a command. Type: help" }
  }
}

expect parse("  HELP ") == :help
expect parse([0xff, 0]) fails Refusal { .. }
