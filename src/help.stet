// The fixed texts that teach the game.

pub const welcome: Text = """
  THE BIGGER LOBSTER
  Hungry travelers stop at the first giant statue they see. Make it yours.
  Type help for the rules.
  """

pub const commands: Text = """
  COMMANDS
    help                 show this
    quit                 hang up
  """
