// Questions and helpers for the tests of other modules.
import random
import ./puzzles { Kind, Level }
import ./question { Question }
import ./sums { Entry }
import ./theory { Diagnosis, GuessedLine }

pub fn questions(kind: Kind, level: Level, count: Size = 200) -> List<Question> {
  var rng = random.new(1), made = List<Question>()
  for _ in 0..count { made.push(puzzles.generate(edit rng, kind, level)) }
  made
}

// It's 17' 0" overall, less an 8' 0" workroom, two 6 5/8" walls and a 4 7/8" partition. The long
// room in front is a boat bay.
pub fn galley() -> Question { questions(:inside_width, :eighths, 1)[0] }

// Says whether she halves her total after this line, so that a slip in it only counts for half.
pub fn is_halved_later(found: Diagnosis, line: GuessedLine) -> Bool {
  at = found.lines.find(line) else panic("the line isn't in this diagnosis")
  found.lines[at + 1..].any(later => later.move.operation is :halve)
}

// Reads each piece of typing as her next line, in working out the galley.
pub fn working(pieces: [Str]) -> List<Entry> {
  var lines = List<Entry>()
  asked = galley()
  for piece in pieces { lines.push(sums.read(piece, lines, asked)) }
  lines
}
