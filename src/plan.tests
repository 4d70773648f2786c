import ./apprentice
import ./puzzles { Kind, Level }
import ./samples { questions }

test "every answer can be worked out from the drawing and its notes" {
  size = each((min_columns, min_rows), (73, 17))
  for asked in questions(each(Kind.all), each(Level.all), 100) {
    page = "{draw(asked, size).text()}\n{notes(asked).join("\n")}"
    expect apprentice.answer_from(page) == asked.answer
  }
}

test "the rooms are named, and the answer takes the place of the question mark" {
  for asked in questions(each(Kind.all), each(Level.all), 50) {
    page = draw(asked, (min_columns, min_rows), Emphasis { shows_answer: true }).text()
    expect page.contains(written(asked.answer)) and not page.contains("?")
    expect asked.building.rooms.all(room => page.contains(room.name))
  }
}
