import ./length { written }
import ./puzzles { Kind, Level }
import ./samples { galley, questions }
import ./reading

test "capitals and spaces don't matter, and the may come first" {
  expect read(each("tool room", " Tool  ROOM ", "the tool room", "The\ttool\u{a0}room"))
    == "tool room"
  expect read("the outside wall") == "outside wall"
}

test "a name is nothing more and nothing less" {
  expect read(each("", "the", "walls", "2 wall", "wall 2", "the the wall", "thewall", "room"))
    is none
}

test "a name stands for the length that's given" {
  (name, figures) = each(
    ("overall", `17' 0"`),
    ("workroom", `8' 0"`),
    ("wall", `6 5/8"`),
    ("outside wall", `6 5/8"`),
    ("partition", `4 7/8"`),
  )
  expect written(length_of(name, galley())) == figures
}

test "a name is refused if its length isn't given, or it isn't in this building" {
  expect length_of(each("galley", "boat bay", "window"), galley()) fails :not_given
  expect length_of(each("kitchen", "living room"), galley()) fails :no_such_room
}

// Returns each name in a building, what README.md says it stands for, and whether this kind of
// question gives that.
fn meanings(kind: Kind, asked: Question) -> List<(Text, Int, Bool)> {
  plan = asked.building
  inside = plan.rooms.sum(room => room.width) + (plan.rooms.size - 1) * plan.partition
  gives_overall = kind is not :overall | :to_partition | :center_past_partition
  gives_window = not (kind is :inside_width | :overall | :past_partition | :to_partition)
  var all: List<(Text, Int, Bool)> = [
    ("Overall", inside + 2 * plan.outside_wall, gives_overall),
    ("Window", 2 * plan.window.half_width, gives_window),
    ("Wall", plan.outside_wall, true),
    ("Outside wall", plan.outside_wall, true),
    (plan.front_room, inside, kind is :overall and plan.rooms.size == 1),
  ]

  if plan.rooms.size > 1 { all.push(("Partition", plan.partition, true)) }
  for number, room in plan.rooms {
    is_given = match kind {
      :overall | :to_partition => true
      :past_partition | :center_from_corner | :center_from_inside => false
      :inside_width => not asked.wording.contains("the {room.name.lower_ascii()} inside")
      :center_past_partition | :centered_window => number != plan.window.room
    }

    all.push((room.name, room.width, is_given))
  }

  all
}

test "in every kind of question, a name can be used exactly when its length is given" {
  kind = each(Kind.all)
  for asked in questions(kind, each(Level.all), 30) {
    for (typed, meant, is_given) in meanings(kind, asked) {
      name = read(typed) else panic("{typed} isn't a name")
      if is_given {
        expect length_of(name, asked) == meant
      } else {
        expect length_of(name, asked) fails :not_given
      }
    }

    if asked.building.rooms.size == 1 { expect length_of("partition", asked) fails :no_partition }
  }
}

test "no name stands for the stretch that's asked for" {
  for asked in questions(each(Kind.all), each(Level.all), 30) {
    for name in all_names {
      _ = length_of(name, asked) catch _ { continue }
      expect span_of(name, asked.building) != asked.sheet.asked
    }
  }
}

test "no name could be taken for a length" {
  for name in all_names { expect reading.read(name) fails :not_a_length }
}
