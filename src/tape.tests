import ./length { foot }
import ./reading

fn drawn(at: Length, wrong: Length?, columns: Int = 80) -> List<Text> {
  var frame = Frame.new((columns, rows))
  draw(edit frame, Pointer { at, caption: "right" }, wrong.map(given => Pointer {
    at: given,
    caption: "yours",
  }))

  frame.text().lines().map(line => "{line.pad_end(columns)}")
}

// Reads the tape as a person would, by counting ticks from the numbered inch to the pointer's left.
fn read_off(lines: [Text], row: Int, pointer: Char) -> Int {
  column = lines[row].char_list().find(pointer) else panic("there's no pointer")
  ticks = lines[1].char_list()[..column + 1].filter(char => char != ' ')
  counted =
    ticks.size - 1 - (ticks.find_last_where(char => char == '┃') else panic("there's no inch"))
  inch_column = column - 2 * counted
  numbers = lines[3].char_list()
  var number = ""
  for char in numbers[max(inch_column - 4, 0)..min(inch_column + 5, numbers.size)] {
    number.push_char(char)
  }

  reading.read(number.replace("≈", "")) + counted
}

test "both pointers can be read off the tape" {
  columns = each(80, 83, 104)
  error = each(-200, -72, -33, -20, -1, 1, 16, 21, 32, 104)
  for at in 200..232 {
    for base in [0, 22 * foot + 9 * inch] {
      lines = drawn(Length(base + at), Length(base + at + error), columns)
      expect read_off(lines, 0, '▼') == base + at
      expect read_off(lines, 4, '▲') == base + at + error
    }
  }
}

test "the tape is broken only when the pointers are far apart" {
  expect not drawn(1000, 1016)[1].contains("≈")
  expect drawn(1000, 1072)[1].contains("≈")
}

test "any two lengths can be drawn" (at: Length, wrong: Length) {
  expect drawn(at, wrong)[0].contains("▼")
}
