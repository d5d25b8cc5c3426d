// The fixed texts that teach the game.

pub const welcome: Text = """
  THE BIGGER LOBSTER
  Hungry travelers stop at the first giant statue they see. Make it yours.
  Type join NAME to play, or help for the rules.
  """

pub const commands: Text = """
  COMMANDS
    join NAME [ROOM]     wait for a game; friends can agree on a ROOM
    robot                add a computer rival
    start                begin, with 2 to 4 owners
    look                 draw the highway
    survey MILE [FEET]   see what a plot or a taller statue would capture
    bid MILE DOLLARS     bid in secret; bid again to change it, or 0 to withdraw
    raise MILE FEET      add height in secret; say it again to change it
    done                 finish your turn
    rejoin KEY           take your seat again after being cut off
    help                 show this
    quit                 hang up
  """
