// A small building: a row of rooms along its north wall, with one long room in front of them.
// Everything is measured from west to east along that row.
import random { Rng }
import ./length { Length, foot, inch }

pub table Side | opposite: Side {
  west         | :east
  east         | :west
}

// A line that a dimension can be taken to. Rooms are numbered from the west.
pub type Mark = corner(Side) | face(room: Size, Side) | window_edge(Side) | window_center

// The stretch between two marks.
pub data Span { west: Mark, east: Mark }

pub data Room { name: Text, width: Length }

// `center` is measured from the room's west face.
pub data Window { room: Size, center: Length, half_width: Length }

pub data Building {
  name: Text,
  outside_wall: Length,
  partition: Length,
  rooms: List<Room>,
  window: Window,
  front_room: Text,
  door_side: Side,
} where window.room < rooms.size

pub const outside = Span { west: :corner(:west), east: :corner(:east) }
pub const opening = Span { west: :window_edge(:west), east: :window_edge(:east) }

pub fn room_span(room: Size) -> Span { Span { west: :face(room, :west), east: :face(room, :east) } }

// Returns how far each mark is from the west corner, in order from west to east.
pub fn Building.positions(self) -> Map<Mark, Int> {
  var positions = Map<Mark, Int>(), at: Int = @outside_wall
  positions[:corner(:west)] = 0
  for number, room in @rooms {
    if number > 0 { at += @partition }
    positions[:face(number, :west)] = at
    if number == @window.room {
      positions[:window_edge(:west)] = at + @window.center - @window.half_width
      positions[:window_center] = at + @window.center
      positions[:window_edge(:east)] = at + @window.center + @window.half_width
    }

    at += room.width
    positions[:face(number, :east)] = at
  }

  positions[:corner(:east)] = at + @outside_wall
  positions
}

// Returns the room at one end of the row.
pub fn Building.end_room(self, side: Side) -> Size {
  if side is :west { 0 } else { @rooms.size - 1 }
}

pub type RoomCount = Int where 1 <= it <= 3

// The finest fraction in a building's dimensions, in sixteenths.
pub type Grain = Int where 1 <= it <= 8 and 8 % it == 0

// What a question needs of its building. The window goes in the room at `window_end`.
pub data Brief { rooms: RoomCount, grain: Grain, window_end: Side, is_window_centered: Bool }

table Use   | rooms: [Str; 3]                     | front_room: Str {
  cabin     | ["Bedroom", "Kitchen", "Bath"]      | "Living room"
  workshop  | ["Office", "Tool room", "Store"]    | "Shop floor"
  bunkhouse | ["Bunk room", "Washroom", "Pantry"] | "Mess"
  boathouse | ["Sail room", "Workroom", "Galley"] | "Boat bay"
  studio    | ["Darkroom", "Kiln room", "Study"]  | "Gallery"
  barn      | ["Tack room", "Feed room", "Stall"] | "Aisle"
}

// Returns what a room may be called in any building.
pub fn room_names() -> List<Text> {
  Use.all.flat_map(use => use.rooms.map(name => "{name}") + ["{use.front_room}"])
}

// Usual thicknesses: a stud or a block, bare or with its sheathing and drywall. No few of them add
// up to a foot, so forgetting walls can be told from forgetting to pay back a borrowed foot.
const outside_walls: List<Length> = [
  5 * inch + 8,
  6 * inch + 8,
  6 * inch + 7,
  6 * inch + 9,
  6 * inch + 10,
  7 * inch + 4,
  7 * inch + 10,
]

const partitions: List<Length> = [3 * inch + 8, 4 * inch + 2, 4 * inch + 8, 4 * inch + 14]

const min_room_width = 7 * foot
const max_room_width = 14 * foot

// The least wall that's left on each side of a window.
const window_margin = foot

pub fn pick<T: Copy>(edit rng: Rng, choices: [T]) -> T {
  rng.choice(choices) else panic("there's nothing to choose from")
}

// Returns a multiple of `step` from `low` to `high`.
fn multiple_between(edit rng: Rng, low: Int, high: Int, step: Int) -> Length {
  Length(step * rng.between(low.ceil_div(step), high / step))
}

pub fn generate(edit rng: Rng, brief: Brief) -> Building {
  use = pick(edit rng, Use.all)
  window_room = if brief.window_end is :west { 0 } else { brief.rooms - 1 }
  var rooms = List<Room>()
  for number, name in rng.sample(use.rooms, brief.rooms) {
    // A room that has to be halved can't end in an odd sixteenth.
    is_halved = brief.is_window_centered and number == window_room
    step = if is_halved { max(brief.grain, 2) } else { brief.grain }
    rooms.push(Room {
      name,
      width: multiple_between(edit rng, min_room_width, max_room_width, step),
    })
  }

  width = rooms[window_room].width
  half_width = multiple_between(edit rng, foot, 2 * foot, brief.grain)
  clearance = half_width + window_margin
  center = if brief.is_window_centered {
    width / 2
  } else {
    multiple_between(edit rng, clearance, width - clearance, brief.grain)
  }

  Building {
    name: use.name,
    outside_wall: pick(edit rng, outside_walls.filter(wall => wall % brief.grain == 0)),
    partition: pick(edit rng, partitions.filter(wall => wall % brief.grain == 0)),
    rooms,
    window: Window { room: window_room, center, half_width },
    front_room: use.front_room,
    door_side: pick(edit rng, Side.all),
  }
}
