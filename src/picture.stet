// Draws the highway from the side, with a column for each mile, in 80 columns of ASCII.
import ./road { Mile, Road, Seat, miles }
import ./traffic { Heading, Traveler }

const feet_per_row = 10
const margin = 7

// In the order of the seats.
pub table Mascot | letter: u8 | art: Str {
  lobster        | 'L'        | ">L<"
  pumpkin        | 'P'        | "(P)"
  boot           | 'B'        | "[B_"
  teapot         | 'T'        | "cT/"
}

pub fn mascot(seat: Seat) -> Mascot { Mascot.all[seat] }

// The road, with a `$` on each of the plots in `for_sale`, above a ruler.
pub fn panorama(road: Road, for_sale: [Mile]) -> Text {
  highest = road.spots.map(spot => spot.skyline()).max() else panic("a road has spots")
  var rows = List.filled(highest / feet_per_row + 2, List.filled(miles, u8(' ')))
  for mile, spot in road.spots {
    ground_row = spot.ground / feet_per_row
    top_row = spot.skyline() / feet_per_row
    for row in 0..ground_row { rows[row][mile] = ':' }
    rows[ground_row][mile] = surface(road, mile)
    for row in ground_row + 1..=top_row {
      rows[row][mile] = if spot.roadside is :billboard(_) { '#' } else { '|' }
    }

    if for_sale.has(mile) { rows[top_row + 1][mile] = '$' }
  }

  for mile, spot in road.spots {
    statue = road.statue_at(mile) else continue
    edit row = rows[spot.skyline() / feet_per_row]
    for offset, byte in mascot(statue.owner).art.bytes {
      // A statue's sides may overhang its mile, but never cover what's really there.
      if offset == 1 or row.get(mile + offset - 1) == ' ' { row[mile + offset - 1] = byte }
    }
  }

  var lines = List<Text>()
  for index, row in reverse rows {
    if lines.is_empty() and row.all(byte => byte == ' ') { continue }
    lines.push(line(if index % 5 == 0 { "{index * feet_per_row} ft" } else { "" }, row))
  }

  lines.push(ruler())
  lines.join("\n")
}

fn surface(road: Road, mile: Mile) -> u8 {
  ground = road.spots[mile].ground
  rise = road.spots[min(mile + 1, miles - 1)].ground - road.spots[max(mile - 1, 0)].ground
  if rise >= feet_per_row { return '/' }
  if rise <= -feet_per_row { return '\\' }
  if ground % feet_per_row < feet_per_row / 2 { '_' } else { '-' }
}

fn line(label: Str, cells: [u8]) -> Text {
  "{label.pad_start(margin - 1)} {cells.utf8_lossy()}".trim_end()
}

pub fn ruler() -> Text {
  var marks = ""
  for mile in 0..miles by 5 { marks.add("{mile}".pad_end(5)) }
  line("mile", marks.bytes)
}

// A line for each heading, with a character under each mile.
fn strips(cell: fn(Traveler) -> u8) -> Text {
  Heading.all
    .map(heading => {
      label = if heading is :east { "east >" } else { "west <" }
      line(label, List.filled_by(miles, mile => cell(Traveler { heading, hungry_at: mile })))
    })
    .join("\n")
}

// How many travelers get hungry at each mile.
pub fn hunger(travelers: [Traveler]) -> Text {
  strips(here => match travelers.count(traveler => traveler == here) {
    0 => '.'
    count if count <= 9 => u8('0' + count)
    else => '+'
  })
}

// Whose diner someone who gets hungry at each mile ends up at.
pub fn territory(road: Road) -> Text {
  strips(here => {
    choice = traffic.choose(road, here) else return '.'
    statue = road.statue_at(choice.diner) else panic("travelers choose only statues")
    mascot(statue.owner).letter
  })
}

// Marks the miles from which the statue at `diner` is in view, for someone who's heading toward it.
pub fn visibility(road: Road, diner: Mile) -> Text {
  line("seen", List.filled_by(miles, mile => {
    if mile == diner { u8('^') } else if road.can_see(mile, diner) { 'o' } else { '.' }
  }))
}
