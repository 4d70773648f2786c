// Splits what she typed into numbers and units.
import scan

pub table Unreadable | message: Str {
  not_a_length       | `That isn't a length yet. Try 12' 3 1/2" or 12 3 1/2.`
  between_ticks      | "That falls between two sixteenths."
  too_long           | "That number is too large."
}

pub type Token =
  | digits(Size)
  | decimal(whole: Size, numerator: Size, denominator: Size)
  | slash
  | feet
  | inches

const digit = ascii_set("0123456789")
const letter = ascii_set_where(c => c is 'a'..='z')

// Each of these is replaced in turn, so the two apostrophes for inches come after the curly ones.
const plain_spellings: List<(Text, Text)> = [
  ("\u{2032}", "'"),
  ("’", "'"),
  ("‘", "'"),
  ("\u{2033}", `"`),
  ("”", `"`),
  ("“", `"`),
  ("''", `"`),
  ("½", " 1/2"),
  ("¼", " 1/4"),
  ("¾", " 3/4"),
  ("⅛", " 1/8"),
  ("⅜", " 3/8"),
  ("⅝", " 5/8"),
  ("⅞", " 7/8"),
  ("\u{2044}", "/"),
  ("–", "-"),
  ("\u{a0}", " "),
  ("\t", " "),
]

table word_token(word: Str) -> Token? {
  "feet" or "foot" or "ft" or "f"            => :feet
  "inches" or "inch" or "ins" or "in" or "i" => :inches
  else                                       => none
}

fn number(digits: Str) -> Size {
  if digits.is_empty() { return 0 }
  value = digits.parse_digits(10) else fail Unreadable.too_long
  Size.of(value) else fail Unreadable.too_long
}

fn decimal(whole: Str, places: Str) -> Token {
  var significant = places
  while significant.strip_suffix("0") is some(shorter) { significant = shorter }

  // A sixteenth of an inch never takes more than six places, even as a decimal of a foot.
  if significant.size > 6 { fail Unreadable.between_ticks }
  :decimal(number(whole), number(significant), Size(10.pow(significant.size)))
}

fn next_token(edit scanner: scan.Scanner) -> Token {
  if scanner.eat("'") { return :feet }
  if scanner.eat(`"`) { return :inches }
  if scanner.eat("/") { return :slash }

  word = scanner.eat_while(letter)
  if not word.is_empty() {
    _ = scanner.eat(".")  // as in "12 ft. 3 in."
    return word_token(word) else fail Unreadable.not_a_length
  }

  whole = scanner.eat_while(digit)
  has_point = scanner.eat(".")
  places = scanner.eat_while(digit)
  has_digits = not whole.is_empty() or not places.is_empty()
  if not has_digits or scanner.eat(".") { fail Unreadable.not_a_length }

  // 12,5 and 1,250 would otherwise be taken for feet and inches.
  if scanner.eat(",") and scanner.peek() is some('0'..='9') { fail Unreadable.not_a_length }
  if has_point { decimal(whole, places) } else { :digits(number(whole)) }
}

pub fn split(text: Str) -> List<Token> {
  var plain = text.lower_ascii()
  for (fancy, simple) in plain_spellings { plain = plain.replace(fancy, simple) }

  // A dash joins the parts of 12'-3", but one at the start would be a minus sign.
  var scanner = scan.new(plain.trim()), found = List<Token>()
  while not scanner.is_at_end() {
    found.push(next_token(edit scanner))
    scanner.skip_while(ascii_set(" -,+"))
  }

  found
}
