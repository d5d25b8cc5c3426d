// What a player can type.
import ./refusal { Refusal, because }
import ./road { Mile, miles }
import ./room { Name, max_name_size }
import ./seat_key { SeatKey }

const default_room: Name = "main"

pub type Command =
  | help
  | quit
  | join(name: Name, room: Name)
  | rejoin(SeatKey)
  | robot
  | start
  | move(Move)

// The commands that need a game.
pub type Move =
  | look
  | report(owner: Text?)
  | survey(mile: Mile, feet: Size?)
  | scout(feet: Size)
  | bid(plot: Mile, dollars: Size)
  | raise(mile: Mile, feet: Size)
  | billboard(mile: Mile, feet: Size)
  | done

pub fn parse(line: [u8]) -> Command fails Refusal {
  match line.utf8_lossy().lower_ascii().words().list() {
    ["help"] => :help
    ["quit"] => :quit
    ["join", name] => :join(parse_name(name), default_room)
    ["join", name, room_name] => :join(parse_name(name), parse_name(room_name))
    ["join", ..] => fail because("it goes: join NAME, or join NAME ROOM")
    ["rejoin", key] => :rejoin(SeatKey(key))
    ["rejoin", ..] => fail because("it goes: rejoin KEY")
    ["robot"] => :robot
    ["start"] => :start
    ["look"] => :move(:look)
    ["report"] => :move(:report(none))
    ["report", owner] => :move(:report(owner))  // A robot's name isn't a Name.
    ["report", ..] => fail because("it goes: report, or report NAME")
    ["survey", mile] => :move(:survey(parse_mile(mile), none))
    ["survey", mile, feet] => :move(:survey(parse_mile(mile), parse_amount(feet.trim_prefix("+"))))
    ["survey", ..] => fail because("it goes: survey MILE, or survey MILE FEET")
    ["scout", feet] => :move(:scout(parse_amount(feet)))
    ["scout", ..] => fail because("it goes: scout FEET")
    ["bid", plot, dollars] => :move(:bid(parse_mile(plot), parse_amount(dollars.trim_prefix("$"))))
    ["bid", ..] => fail because("it goes: bid MILE DOLLARS")
    ["raise", mile, feet] => :move(:raise(parse_mile(mile), parse_amount(feet.trim_prefix("+"))))
    ["raise", ..] => fail because("it goes: raise MILE FEET")
    ["billboard", mile, feet] => :move(:billboard(parse_mile(mile), parse_amount(feet)))
    ["billboard", ..] => fail because("it goes: billboard MILE FEET")
    ["done"] => :move(:done)
    else => fail because("that isn't a command. Type: help")
  }
}

fn parse_name(word: Str) -> Name fails Refusal {
  Name.of(word) else fail because("a name is 1 to {max_name_size} letters or digits.")
}

fn parse_mile(word: Str) -> Mile fails Refusal {
  if word.to_int() is some(number) and Mile.of(number) is some(mile) { return mile }
  fail because("a mile is a whole number from 0 to {miles - 1}.")
}

fn parse_amount(word: Str) -> Size fails Refusal {
  if word.to_int() is some(number) and Size.of(number) is some(amount) { return amount }
  fail because("that isn't an amount. Use a whole number, such as 40.")
}

expect parse("  HELP ") == :help
expect parse([0xff, 0]) fails Refusal { .. }
expect parse("join Ann") == :join("ann", "main")
expect parse("join {each("robo-gus", "a\u{1b}c", "thirteenchars", "é")}") fails Refusal { .. }
expect parse("bid 71 $40") == :move(:bid(71, 40))
expect parse("survey 7") == :move(:survey(7, none))
expect parse("survey 7 0") == :move(:survey(7, 0))
expect parse("raise 0 +5") == :move(:raise(0, 5))
expect parse("billboard 33 30") == :move(:billboard(33, 30))

expect parse(
  "bid {each("72 1", "-1 1", "5 -1", "5 1.5", "5 99999999999999999999", "5")}"
) fails Refusal { .. }
