// Answers a question from the characters on the screen, and knows nothing else about the program.
// Lengths are in sixteenths, and a place in the building is known only by its column.

// Says that the second column is this far east of the first.
type Fact = (Int, Int, Int)

fn sixteenths(label: Str) -> Int {
  var total = 0
  for word in label.replace(`"`, "").words() {
    (top, bottom) = word.trim_suffix("'").cut('/')
    number = top.to_int() else panic("{label} isn't a length")
    unit = if word.ends_with("'") { 192 } else { 16 / (bottom?.to_int() else 1) }
    total += number * unit
  }

  total
}

// Returns the lengths that a sentence mentions, in order. Each of them ends in an inch mark.
pub fn lengths_in(sentence: Str) -> List<Int> {
  var lengths = List<Int>(), figures = ""
  for word in sentence.words() {
    if not word[0].is_digit() or word == "12:" {  // as in "A foot is 12:"
      figures = ""
    } else if word.cut('"') is (last, some(_)) {
      lengths.push(sixteenths("{figures} {last}"))
      figures = ""
    } else {
      figures.add(" {word}")
    }
  }

  lengths
}

fn noted(screen: Str, heading: Str) -> Int {
  (_, some(rest)) = screen.cut_text(heading) else panic("there's no note on {heading}")
  sixteenths(rest.cut_text("thick").0)
}

// Returns each run of characters from `open` to `close`, with its columns and what's inside it.
fn enclosed(row: Str, open: Char, close: Char) -> List<(Int, Int, Text)> {
  var found = List<(Int, Int, Text)>(), start: Int? = none, inside = ""
  for column, char in row.char_list() {
    if char == open {
      (start, inside) = (column, "")
    } else if char == close and start is some(west) {
      found.push((west, column, inside))
      start = none
    } else if char != '─' {
      inside.push_char(char)
    }
  }

  found
}

// Works outward from one column, and returns how far east of it the others are.
fn survey(origin: Int, facts: [Fact], center: Int, centered_in: (Int, Int)?) -> Map<Int, Int> {
  var at = Map.of_pairs([(origin, 0)])
  for _ in 0..=facts.size {
    for (west, east, length) in facts {
      if at.get(west) is some(known) {
        expect at.get_or_insert(east, known + length) == known + length
      } else if at.get(east) is some(known) {
        at[west] = known - length
      }
    }

    if centered_in is some((west, east)) and at.get(west) is some(a) and at.get(east) is some(b) {
      expect (a + b) % 2 == 0
      at[center] = (a + b) / 2
    }
  }

  at
}

type Wall = (Int, Int, Text)

fn between(text: Str, opening: Str, closing: Str) -> Text? {
  (_, some(rest)) = text.cut_text(opening) else return none
  (inside, some(_)) = rest.cut_text(closing) else return none
  "{inside}"
}

// Returns the walls to the west and to the east of where a room's name is printed.
fn walls_around(room: Str, rows: [Str], walls: [Wall]) -> (Wall, Wall) {
  label = "{room[..1].upper_ascii()}{room[1..]}"
  row = rows.first_where(row => row.contains(label)) else panic("the plan has no {room}")
  column = row.cut_text(label).0.char_count()
  east = walls.find_where(wall => wall.0 > column) else panic("the {room} is outside")
  (walls[east - 1], walls[east])
}

// Returns the columns where the question's words put the hook of the tape and the pencil. North is
// up, so west is to the left.
fn ends_named(rows: [Str], walls: [Wall], center: Int) -> (Int, Int) {
  words = rows.join(" ").words().list().join(" ")
  (west_wall, east_wall) = (walls[0], walls[walls.size - 1])
  if words.contains("overall, from outside corner to outside corner?") {
    return (west_wall.0, east_wall.1)
  }

  if between(words, "How wide is the ", " inside, from wall face to wall face?") is some(room) {
    (west, east) = walls_around(room, rows, walls)
    return (west.1, east.0)
  }

  hook = match between(words, "your tape ", ". Where") else "" {
    "on the outside west corner" => west_wall.0
    "on the outside east corner" => east_wall.1
    "against the inside of the west wall" => west_wall.1
    "against the inside of the east wall" => east_wall.0
    else => panic("it doesn't say where the tape goes: {words}")
  }

  if words.contains("Where do you mark the center of the window?") { return (hook, center) }
  room = between(words, " face, where the ", " begins?") else panic("nothing is asked: {words}")
  (west, east) = walls_around(room, rows, walls)

  // A partition's east face is in the room to the east of it.
  is_east_face = words.contains("Where do you mark the partition's east face")
  expect is_east_face or words.contains("Where do you mark the partition's west face")
  expect if is_east_face { west != west_wall } else { east != east_wall }
  (hook, if is_east_face { west.1 } else { east.0 })
}

// The question is in words, and it's also a "?" on the plan. Both have to ask for the same length.
pub fn answer_from(screen: Str) -> Int {
  rows = screen.lines()
  window_row = rows.find_where(row => row.contains("╪")) else panic("there's no window")
  center = rows[window_row].char_list().find('╪') else panic("there's no window")
  var facts = List<Fact>(), asked: (Int, Int)? = none
  for number, row in rows[..window_row + 2] {
    for (west, east, label) in enclosed(row, '├', '┤') {
      if label.trim() == "?" {
        asked = (west, east)
      } else if number > window_row {
        expect sixteenths(label) % 2 == 0
        facts.extend([(west, center, sixteenths(label) / 2), (center, east, sixteenths(label) / 2)])
      } else {
        facts.push((west, east, sixteenths(label)))
      }
    }
  }

  walls = enclosed(rows[window_row + 1], '▐', '▌')
  var centered_in: (Int, Int)? = none
  for number, (west, east, inside) in walls {
    facts.push(
      (west, east, noted(screen, if inside == "" { "Partitions" } else { "Outside walls" }))
    )
    if screen.contains("Window centered") and east < center {
      centered_in = (east, walls[number + 1].0)
    }
  }

  (hook, pencil) = ends_named(rows, walls, center)
  (west, east) = (min(hook, pencil), max(hook, pencil))
  expect asked == (west, east)
  survey(west, facts, center, centered_in).get(east)
    else -(survey(east, facts, center, centered_in).get(west) else panic("it can't be worked out"))
}

// Returns the label of the dimension that has the same ends as the stretch that's marked.
pub fn marked_stretch(screen: Str) -> Int {
  rows = screen.lines()
  [(west, east, _)] = rows.flat_map(row => enclosed(row, '┏', '┓')) else panic("nothing is marked")
  dimensions = rows.flat_map(row => enclosed(row, '├', '┤'))
  same = dimensions.first_where(line => line.0 == west and line.1 == east)
  sixteenths(same?.2 else panic("no dimension has those ends"))
}

// Reads the tape as a person would, by counting ticks from the numbered inch to the pointer's left.
pub fn read_off(lines: [Text], row: Int, pointer: Char) -> Int {
  column = lines[row].char_list().find(pointer) else panic("there's no pointer")
  ticks = lines[1].char_list()[..column + 1].filter(char => char != ' ')
  counted =
    ticks.size - 1 - (ticks.find_last_where(char => char == '┃') else panic("there's no inch"))
  inch_column = column - 2 * counted
  numbers = lines[3].char_list()
  var number = ""
  for char in numbers[max(inch_column - 4, 0)..min(inch_column + 5, numbers.size)] {
    number.push_char(char)
  }

  sixteenths(number.replace("≈", "")) + counted
}
