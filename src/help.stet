// The fixed texts that teach the game.
import ./board { last_day, meal_price, starting_cash }
import ./road { first_height, max_billboard, max_height, min_billboard }

pub const welcome: Text = """
  THE BIGGER LOBSTER
  Hungry travelers stop at the first giant statue they see. Make it yours.
  Type join NAME to play, or help for the rules.
  """

pub const rules: Text = """

  HOW TO PLAY
  You start with ${starting_cash}. The richest owner after {last_day} days wins. Each day has:
  1. An auction. Bids are secret, and are taken from the highest down. You pay
     only if you win, and you win one plot a day at most. It comes with a diner
     and a {first_height} ft statue.
  2. Building, also in secret. A foot costs $1 up to 50 ft, $2 up to 100 ft,
     and $3 up to the limit of {max_height} ft. You can also put up one billboard a day
     on a free mile, {min_billboard} to {max_billboard} ft tall at $1 a foot. It blocks the view of
     every statue, yours too, and comes down if its mile comes up for sale. Of
     several for one mile, only the tallest goes up and is paid for.
  3. Traffic. A traveler who gets hungry drives on until the tip of a statue
     comes into view ahead, and buys one ${meal_price} meal there. If two appear together,
     the nearer wins. So a statue that shows over a hill can lure travelers
     right past one that doesn't.
  In the picture, : is a hill, # a billboard, | a statue and $ a plot for sale.

  THE CLOCK
  A round closes when all are done, or two minutes after the first is. You're
  warned of the time that's left. For three seconds after time is up, done is
  refused, so that it can't end your next turn.

  LEAVING
  If you're cut off, the open round still waits for you, and so does any that
  opens in the next two minutes, until its clock runs out. If you type quit, no
  round waits for you. Either way, you keep your diners, your orders and your
  key, and can rejoin until the game ends. After that, rejoin shows you how it
  ended, for as long as it's one of the last 1,000 games to finish.

  COMMANDS
    join NAME [ROOM]     wait for a game; friends can agree on a ROOM
    robot                add a computer rival
    start                begin, with 2 to 4 owners
    look                 draw the highway
    report [NAME]        read the last day's report again, or from NAME's side
    survey MILE [FEET]   see what a plot or a statue would capture, as you've
                         ordered it, or raised by FEET instead
    scout FEET           find the miles where a billboard would win you meals
    bid MILE DOLLARS     bid in secret; bid again to change it, or 0 to withdraw
    raise MILE FEET      add height in secret; say it again to change it
    billboard MILE FEET  order a billboard in secret, or cancel it with 0 feet
    done                 finish your turn
    rejoin KEY           take your seat again, or see how your game ended
    help                 show this
    quit                 hang up, and let the others play on without you
  """
