// Questions for the tests of other modules.
import random
import ./puzzles { Kind, Level }
import ./question { Question }

pub fn questions(kind: Kind, level: Level, count: Size = 200) -> List<Question> {
  var rng = random.new(1), made = List<Question>()
  for _ in 0..count { made.push(puzzles.generate(edit rng, kind, level)) }
  made
}
