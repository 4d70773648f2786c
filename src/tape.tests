import ./apprentice { read_off }
import ./length { foot }

fn drawn(at: Length, wrong: Length?, columns: Int = 80) -> List<Text> {
  var frame = Frame.new((columns, rows))
  draw(edit frame, Pointer { at, caption: "right" }, wrong.map(given => Pointer {
    at: given,
    caption: "yours",
  }))

  frame.text().lines().map(line => "{line.pad_end(columns)}")
}

test "both pointers can be read off the tape" {
  columns = each(80, 83, 104)
  error = each(-200, -72, -33, -20, -1, 1, 16, 21, 32, 104)
  for at in 200..232 {
    for base in [0, 22 * foot + 9 * inch] {
      lines = drawn(Length(base + at), Length(base + at + error), columns)
      expect read_off(lines, 0, '▼') == base + at
      expect read_off(lines, 4, '▲') == base + at + error
    }
  }
}

test "the tape is broken only when the pointers are far apart" {
  expect not drawn(1000, 1016)[1].contains("≈")
  expect drawn(1000, 1072)[1].contains("≈")
}

test "any two lengths can be drawn" (at: Length, wrong: Length) {
  expect drawn(at, wrong)[0].contains("▼")
}

test "a quarter inch is numbered with its own fraction" {
  expect drawn(100 * inch, none)[3].words().list().join(" ").contains(`8' 4" 1/4 1/2 3/4 8' 5"`)
}
