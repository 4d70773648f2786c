// The kinds of question: which dimensions each one shows, and which it asks for.
import random { Rng }
import ./building {
  Brief, Building, Grain, Mark, RoomCount, Side, Span, opening, outside, pick, room_span,
}
import ./length { Length }
import ./question { Question }
import ./sheet { Dimension, Middle, Part, Sheet, measure }

pub table Level | grain: Grain | min_rooms: RoomCount | max_rooms: RoomCount {
  halves        | 8            | 1                    | 2
  eighths       | 2            | 1                    | 3
  sixteenths    | 1            | 2                    | 3
}

// A window's dimensions take up a room's worth of the page, so those kinds have two rooms at most.
pub table Kind          | min_rooms: RoomCount | max_rooms: RoomCount {
  inside_width          | 1                    | 3
  overall               | 1                    | 3
  past_partition        | 2                    | 2
  to_partition          | 2                    | 3
  center_from_corner    | 1                    | 2
  center_from_inside    | 1                    | 2
  center_past_partition | 2                    | 2
  centered_window       | 1                    | 2
}

// Returns the span from `start`, which is toward that side of the building, to `end`.
fn reaching(side: Side, start: Mark, end: Mark) -> Span {
  if side is :west { Span { west: start, east: end } } else { Span { west: end, east: start } }
}

// A sheet as it's being marked up. A working begins with the earliest dimension that it needs.
type Draft { building: Building, dimensions: List<Dimension> = [], middles: List<Middle> = [] }

fn Draft.show(edit self, part: Part, name: Str, span: Span) {
  length = Length(measure(@building.positions(), span))
  @dimensions.push(Dimension { part, name, span, length })
}

fn Draft.room_name(self, room: Size) -> Text { @building.rooms[room].name.lower_ascii() }
fn Draft.show_overall(edit self) { @show(:run, "overall", outside) }

fn Draft.show_rooms(edit self, except: Size? = none) {
  for room in 0..@building.rooms.size {
    if room != except { @show(:room, @room_name(room), room_span(room)) }
  }
}

fn Draft.show_window(edit self) {
  @show(:window, "window", opening)
  @middles.push(Middle { span: opening, mark: :window_center })
}

// Shows the window, and how far its near edge is from `start`.
fn Draft.place_window(edit self, side: Side, start: Mark) {
  @show(:run, "to window", reaching(side, start, :window_edge(side)))
  @show_window()
}

// Adds the walls, whose thicknesses are always given, and asks the question.
fn Draft.ask(edit self, asked: Span, wording: Str) -> Question {
  for side in Side.all {
    wall = reaching(side, :corner(side), :face(@building.end_room(side), side))
    @show(:outside_wall, "{side.name} wall", wall)
  }

  for room in 1..@building.rooms.size {
    @show(:partition, "partition", Span { west: :face(room - 1, :east), east: :face(room, :west) })
  }

  Question(@building, Sheet { dimensions: @dimensions, middles: @middles, asked }, wording)
}

fn Draft.ask_room(edit self, room: Size) -> Question {
  @ask(room_span(room), "How wide is the {@room_name(room)} inside, from wall face to wall face?")
}

// `target` is measured from the outside corner on that side.
fn Draft.ask_from_corner(edit self, side: Side, target: Mark, name: Str) -> Question {
  wording = "Hook your tape on the outside {side.name} corner. Where do you mark {name}?"
  @ask(reaching(side, :corner(side), target), wording)
}

fn Draft.ask_center_from_corner(edit self, side: Side) -> Question {
  @ask_from_corner(side, :window_center, "the center of the window")
}

fn Draft.ask_center_from_inside(edit self, side: Side) -> Question {
  room = @building.window.room
  @ask(
    reaching(side, :face(room, side), :window_center),
    "Butt your tape against the inside of the {side.name} wall. Where do you mark the center of the window?",
  )
}

// `side` is the end of the building that she measures from.
fn pose(edit rng: Rng, kind: Kind, take plan: Building, side: Side) -> Question {
  (near, far) = (plan.end_room(side), plan.end_room(side.opposite))
  var draft = Draft { building: plan }
  match kind {
    :inside_width => {
      room = Size(rng.below(plan.rooms.size))
      draft.show_overall()
      draft.show_rooms(except: room)
      draft.ask_room(room)
    }
    :overall => {
      draft.show_rooms()
      draft.ask(
        outside,
        "How long is the {plan.name} overall, from outside corner to outside corner?",
      )
    }
    :past_partition => {
      draft.show_overall()
      draft.show(:run, "to partition", reaching(side, :corner(side), :face(near, side.opposite)))
      draft.ask_room(far)
    }
    :to_partition => {
      draft.show_rooms()
      face = "the partition's {side.opposite.name} face, where the {draft.room_name(far)} begins"
      draft.ask_from_corner(side, :face(far, side), face)
    }
    :center_from_corner => {
      draft.show_overall()
      draft.place_window(side, :face(near, side))
      draft.ask_center_from_corner(side)
    }
    :center_from_inside => {
      draft.show_overall()
      draft.place_window(side, :corner(side))
      draft.ask_center_from_inside(side)
    }
    :center_past_partition => {
      draft.show_rooms(except: far)
      draft.place_window(side, :face(far, side))
      draft.ask_center_from_corner(side)
    }
    :centered_window => {
      draft.show_overall()
      draft.show_rooms(except: near)
      draft.show_window()
      draft.middles.push(Middle { span: room_span(near), mark: :window_center })

      // From the corner, the outside walls would cancel, so she could forget them and be right.
      draft.ask_center_from_inside(side)
    }
  }
}

pub fn generate(edit rng: Rng, kind: Kind, level: Level) -> Question {
  side = pick(edit rng, Side.all)
  rooms = rng.between(max(kind.min_rooms, level.min_rooms), min(kind.max_rooms, level.max_rooms))
  brief = Brief {
    rooms: RoomCount(rooms),
    grain: level.grain,
    window_end: if kind is :center_past_partition { side.opposite } else { side },
    is_window_centered: kind is :centered_window,
  }

  plan = building.generate(edit rng, brief)
  pose(edit rng, kind, plan, side)
}
