import random
import ./apprentice
import ./puzzles { Kind, Level }
import ./samples { questions }

fn page_of(asked: Question, size: (Int, Int)) -> Text {
  "{draw(asked, size).text()}\n{notes(asked).join("\n")}\n{asked.wording}"
}

test "every answer can be worked out from the question's words, the drawing and its notes" {
  size = each((min_columns, min_rows), (73, 17))
  for asked in questions(each(Kind.all), each(Level.all), 100) {
    expect apprentice.answer_from(page_of(asked, size)) == asked.answer
  }
}

test "that's so for any seed, on a plan of any size" (seed: u32, wider: u8, taller: u8) {
  var rng = random.new(seed)
  size = (min_columns + wider % 25, min_rows + taller % 6)
  for kind in Kind.all {
    for level in Level.all {
      asked = puzzles.generate(edit rng, kind, level)
      expect apprentice.answer_from(page_of(asked, size)) == asked.answer
    }
  }
}

test "the rooms are named, and the answer takes the place of the question mark" {
  for asked in questions(each(Kind.all), each(Level.all), 50) {
    page = draw(asked, (min_columns, min_rows), Emphasis { shows_answer: true }).text()
    expect page.contains(written(asked.answer)) and not page.contains("?")
    expect asked.building.rooms.all(room => page.contains(room.name))
  }
}
