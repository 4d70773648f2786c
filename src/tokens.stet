// Splits what she typed into numbers, units and the words that join them.
import scan
import ./refusal { Unreadable }

pub type Token =
  | digits(Size)
  | decimal(whole: Size, numerator: Size, denominator: Size)
  | slash
  | dash(is_spaced: Bool)
  | feet
  | inches
  | spoken(Size)  // one to nineteen, or a multiple of ten
  | hundred
  | half
  | parts(Size)     // quarters, eighths and so on
  | ordinal_ending  // the end of "16ths"
  | article
  | conjunction
  | filler

const digit = ascii_set("0123456789")
const letter = ascii_set_where(c => c is 'a'..='z')

// Each of these is replaced in turn, so the two apostrophes for inches come after the curly ones.
const plain_spellings: List<(Text, Text)> = [
  ("\u{2032}", "'"),
  ("’", "'"),
  ("‘", "'"),
  ("\u{2033}", `"`),
  ("”", `"`),
  ("“", `"`),
  ("''", `"`),
  ("½", " 1/2"),
  ("¼", " 1/4"),
  ("¾", " 3/4"),
  ("⅛", " 1/8"),
  ("⅜", " 3/8"),
  ("⅝", " 5/8"),
  ("⅞", " 7/8"),
  ("\u{2044}", "/"),
]

const small_numbers = "zero one two three four five six seven eight nine ten eleven twelve thirteen fourteen fifteen sixteen seventeen eighteen nineteen"
const tens = "twenty thirty forty fifty sixty seventy eighty ninety"

table other_word(word: Str) -> Token? {
  "feet" or "foot" or "ft" or "f"            => :feet
  "inches" or "inch" or "ins" or "in" or "i" => :inches
  "oh"                                       => :spoken(0)
  "hundred"                                  => :hundred
  "half"                                     => :half
  "halves"                                   => :parts(2)
  "third" or "thirds"                        => :parts(3)
  "quarter" or "quarters" or "fourth" or "fourths" => :parts(4)
  "eighth" or "eighths"                      => :parts(8)
  "sixteenth" or "sixteenths"                => :parts(16)
  "th" or "ths" or "nd" or "nds"             => :ordinal_ending
  "a" or "an"                                => :article
  "and"                                      => :conjunction
  "of" or "even" or "exactly"                => :filler
  else                                       => none
}

fn word_token(word: Str) -> Token? {
  if small_numbers.words().list().find(word) is some(at) { return :spoken(at) }
  if tens.words().list().find(word) is some(at) { return :spoken(20 + 10 * at) }
  other_word(word)
}

fn number(digits: Str) -> Size {
  if digits.is_empty() { return 0 }
  value = digits.parse_digits(10) else fail Unreadable.too_long
  Size.of(value) else fail Unreadable.too_long
}

fn decimal(whole: Str, places: Str) -> Token {
  var significant = places
  while significant.strip_suffix("0") is some(shorter) { significant = shorter }

  // No more places fit in a Size. A sixteenth takes six at most, even as a decimal of a foot.
  if significant.size > 16 { fail Unreadable.between_ticks }
  :decimal(number(whole), number(significant), Size(10.pow(significant.size)))
}

fn next_token(edit scanner: scan.Scanner) -> Token {
  if scanner.eat("'") { return :feet }
  if scanner.eat(`"`) { return :inches }
  if scanner.eat("/") { return :slash }
  if scanner.eat("&") { return :conjunction }

  word = scanner.eat_while(letter)
  if not word.is_empty() {
    _ = scanner.eat(".")  // as in "12 ft. 3 in."
    return word_token(word) else fail Unreadable.not_a_length
  }

  whole = scanner.eat_while(digit)
  has_point = scanner.eat(".")
  places = scanner.eat_while(digit)
  has_digits = not whole.is_empty() or not places.is_empty()
  if not has_digits or scanner.eat(".") { fail Unreadable.not_a_length }

  // 12,5 and 1,250 would otherwise be taken for feet and inches.
  if scanner.eat(",") and scanner.peek() is some('0'..='9') { fail Unreadable.not_a_length }
  if has_point { decimal(whole, places) } else { :digits(number(whole)) }
}

// Returns her typing in lower case, with one kind of dash and one kind of space.
pub fn tidied(text: Str) -> Text {
  text.lower_ascii().replace("–", "-").replace("\u{a0}", " ").replace("\t", " ")
}

pub fn split(text: Str) -> List<Token> {
  var plain = tidied(text)
  for (fancy, simple) in plain_spellings {
    // The space that's put before a fraction isn't hers, so it mustn't end up beside a dash.
    plain = plain.replace("-{fancy}", "-{simple.trim_start()}").replace(fancy, simple)
  }

  var scanner = scan.new(plain.trim()), found = List<Token>()
  while not scanner.is_at_end() {
    match next_token(edit scanner) {
      :filler => {}
      :ordinal_ending => {
        if found.last() == :dash(false) { _ = found.pop() }
        some(:digits(denominator)) = found.pop() else fail Unreadable.not_a_length
        found.push(:parts(denominator))
      }
      token => found.push(token)
    }

    gap = scanner.eat_while(ascii_set(" -,"))
    found.grow_by(gap.count("-"), :dash(gap.has(' ')))
  }

  found
}
