test "equal lengths are read alike" {
  text = each(
    `12' 3 1/2"`,
    `12'3 1/2`,
    `12'-3 1/2"`,
    `12' - 3-1/2"`,
    `12 3 1/2`,
    `12-3-1/2`,
    `12' 3 8/16"`,
    `12 ft 3 1/2 in`,
    `12 FT. 3 1/2 IN.`,
    `12 feet, 3 1/2 inches`,
    `12f3.5i`,
    `12' 3 1/2''`,
    "12\u{2032} 3½\u{2033}",
    "12’ 3 1\u{2044}2”",
    `147 1/2`,
    `147.5"`,
    `147.500000000000000000000`,
    `295/2`,
    `11' 15 1/2"`,
    `12' 7/2`,
    `12 7/24 ft`,
    `12.25' 1/2"`,
    `  012' 03 1 / 2 "  `,
    `12 3.5`,
  )
  expect read(text) == 12 * foot + 3 * inch + 8
}

test "a number alone is inches, and so is a fraction after the feet" {
  expect read("12") == 12 * inch
  expect read("12 1/2") == 12 * inch + 8
  expect read("12 6") == 12 * foot + 6 * inch
  expect read("12' 1/2") == 12 * foot + 8
  expect read("12 0 1/2") == 12 * foot + 8
  expect read("12 1/2'") == 12 * foot + 6 * inch
  expect read(".5") == 8
}

test "what isn't a length is refused" {
  text = each(
    "",
    " ",
    "'",
    `"`,
    "/",
    ".",
    "1/",
    "/2",
    "1/0",
    "-3",
    "6'+2",
    "3 cm",
    "1 2 3",
    "1.0.5",
    `3" 2'`,
    "1' 2' 3",
    "1/2/4",
    "12,5",
    "1,250",
    "1/2 3",
    "1.5 2",
    "1.2.3",
    "1.5/2",
    "é",
    "3 1/2 1/4",
  )
  expect read(text) fails :not_a_length
}

test "nothing is rounded" {
  expect read(
    each("3 1/3", "3.3", "1/32", "12.1'", "0.06250000000000000000001")
  ) fails :between_ticks
  expect read("2/32") == 1
  expect read("1/3 ft") == 4 * inch
}

test "the feet and the inches may each fall between two sixteenths, if their sum doesn't" {
  text = each(`12.1' 0.3"`, "12 1/10 ft 3/10 in", `12.0000001' 1.4999988"`)
  expect read(text) == 12 * foot + inch + 8
}

test "a huge number is refused" {
  text = each("99999999999999999999", "9999999999999999'", "375299968947541' 99")
  expect read(text) fails :too_long
}

test "every length reads back as it's written" (any_length: Length) {
  expect read(length.written(any_length)) == any_length
}

test "each way of writing a length gives that length" (feet: u8, inches: u8, ticks: u8, by: u8) {
  scale = Int(by) + 1
  total = (Int(feet) * 12 + inches) * 16 + ticks
  expect read("{feet}' {inches} {scale * ticks}/{scale * 16}\"") == total
  expect read("{feet} {inches} {ticks}/16") == total
  expect read("{total / 16}.{(total % 16 * 625).zero_pad(4)}") == total
  expect read("{total}/192 ft") == total
}

test "no text makes it panic" (text: Text) {
  _ = read(text) catch _ { 0 }
}

test "a length can be typed as it's said" {
  text = each(
    "twelve foot three and five eighths",
    "Twelve feet, three and five-eighths inches",
    "twelve three and five eighths",
    "twelve three five eighths",
    "twelve feet and three inches and five eighths of an inch",
    "twelve foot three and ten sixteenths",
    "one hundred forty-seven and five eighths",
    "a hundred and forty seven and 5/8ths inches",
    "12 foot 3 & 5 8ths",
    "12 foot 3 & 5-8-ths",
  )
  expect read(text) == 12 * foot + 3 * inch + 10
}

test "everyday phrases mean what they usually do" {
  expect read(each("a foot and a half", "one and a half feet", "a foot six")) == 18 * inch
  expect read(each("half a foot", "six inches", "oh six")) == 6 * inch
  expect read(each("half an inch", "a half", "one half inch", "half")) == 8
  expect read(each("three quarters of an inch", "three quarter inch")) == 12
  expect read(each("an inch and a half", "one and one half", "3 halves")) == 24
  expect read(each("twelve foot even", "twelve oh", "a hundred forty four")) == 12 * foot
  expect read(each("twelve foot and a half inch", "twelve foot zero and a half")) == 12 * foot + 8
  expect read("twelve foot and three eighths") == 12 * foot + 6
}

test "words join into a number only where they would in speech" {
  expect read("twenty three") == 23 * inch
  expect read("twenty three six") == 23 * foot + 6 * inch
  expect read("twenty ten") == 20 * foot + 10 * inch
  expect read("twenty zero") == 20 * foot
  expect read("twenty five eighths") == 20 * inch + 10
  expect read("one hundred and five eighths") == 100 * inch + 10
}

test "words that don't make a length are refused" {
  text =
    each("a", "and", "and a half", "of", "th", "feet", "hundred", "12 feet and", "3 and", "six a")
  expect read(text) fails :not_a_length
}

const below_twenty: List<Text> = [
  "zero", "one", "two", "three", "four", "five", "six", "seven", "eight", "nine", "ten", "eleven",
  "twelve", "thirteen", "fourteen", "fifteen", "sixteen", "seventeen", "eighteen", "nineteen",
]

fn in_words(number: Int) -> Text {
  if number < 20 { return below_twenty[number] }
  ten = ["twenty", "thirty", "forty", "fifty", "sixty", "seventy", "eighty", "ninety"][number / 10
    - 2]
  if number % 10 == 0 { ten } else { "{ten}-{below_twenty[number % 10]}" }
}

test "every length under a hundred feet can be said in words" {
  for total in 0..100 * 192 {
    (feet, inches) = (in_words(total / 192), in_words(total / 16 % 12))
    expect read("{feet} foot {inches} and {in_words(total % 16)} sixteenths") == total
  }
}

test "the examples in README.md and on the screen are all the same length" {
  text = each(`12' 3 1/2"`, "12 3 1/2", "12 ft 3 8/16 in", "147.5", "twelve foot three and a half")
  expect read(text) == 12 * foot + 3 * inch + 8
}

test "every number under a thousand can be said in words" {
  for number in 100..1000 {
    hundreds = "{in_words(number / 100)} hundred"
    rest = if number % 100 == 0 { "" } else { in_words(number % 100) }
    expect read("{hundreds} {rest}") == number * 16
    if rest != "" { expect read("{hundreds} and {rest} inches") == number * 16 }
  }
}

test "each fraction's name has its own value, of an inch or of a foot" {
  (one, several, parts) = each(
    ("half", "halves", 2),
    ("third", "thirds", 3),
    ("quarter", "quarters", 4),
    ("fourth", "fourths", 4),
    ("eighth", "eighths", 8),
    ("sixteenth", "sixteenths", 16),
  )
  for article in ["a ", "an ", "one ", "1 ", ""] {
    expect read("{article}{one} of a foot") == 192 / parts
    if parts != 3 {
      expect read("six foot two and {article}{one}") == 74 * 16 + 16 / parts
    }
  }

  for count in 2..=parts {
    expect read("{in_words(count)} {several} of a foot") == count * 192 / parts
  }
}

test "each fraction that's one character has its own value" {
  for eighths, symbol in ["", "⅛", "¼", "⅜", "½", "⅝", "¾", "⅞"] {
    expect read("6' 2{symbol}") == 74 * 16 + 2 * eighths
  }
}

test "each mark and word for a unit means that unit" {
  for feet in ["'", "\u{2032}", "’", "‘", "f", "ft", "foot", "feet"] {
    expect read("7{feet}") == 7 * 192
  }

  for inches in [`"`, "''", "’’", "\u{2033}", "”", "“", "i", "in", "ins", "inch", "inches"] {
    expect read("7{inches}") == 7 * 16
  }

  for gap in ["\t", "\u{a0}", "–", "-", ", "] { expect read("6'{gap}2") == 74 * 16 }
}

test "a decimal of a foot is read to the sixteenth" {
  for sixty_fourths in 0..64 {
    expect read("7.{(sixty_fourths * 15625).zero_pad(6)}'") == 7 * 192 + 3 * sixty_fourths
  }
}

test "a carpenter's \"one forty-seven and a half\" is 147 1/2 inches" {
  expect read("one forty-seven and a half") == 147 * inch + 8
  expect read(each("one oh five", "one zero five", "a hundred oh five")) == 105 * inch
  expect read("seven zero five") fails :doubtful_oh
}

// Returns the ways of saying a whole number of inches, with or without its feet.
fn sayings(total_inches: Int) -> List<Text> {
  (feet, inches) = (in_words(total_inches / 12), in_words(total_inches % 12))
  var ways: List<Text> = ["{feet} foot {inches}", "{feet} feet and {inches}"]

  // "Twenty three" is a number of its own.
  if total_inches / 12 < 20 or total_inches / 12 % 10 != 0 { ways.push("{feet} {inches}") }
  if total_inches < 100 { return ways + [in_words(total_inches)] }

  (hundreds, rest) = (in_words(total_inches / 100), total_inches % 100)
  if rest == 0 { return ways + ["{hundreds} hundred"] }
  ways.extend(["{hundreds} hundred {in_words(rest)}", "{hundreds} hundred and {in_words(rest)}"])

  // "Two ten" and "two eleven" are feet and inches.
  if rest < 10 { ways.push("{hundreds} oh {in_words(rest)}") }
  if rest > 11 { ways.push("{hundreds} {in_words(rest)}") }
  ways
}

test "every way of saying a length, with every way of ending it, gives that length" {
  (ending, sixteenths) = each(
    ("", 0),
    (" inches", 0),
    (" and a half", 8),
    (" and three quarters inches", 12),
    (" inches and an eighth", 2),
    (" five eighths", 10),
    (" fifteen sixteenths", 15),
    (" 3/16", 3),
  )
  for inches in 0..1000 {
    for way in sayings(inches) {
      if inches >= 200 and way.contains(" oh ") and not ending.contains("inches") {
        expect read("{way}{ending}") fails :doubtful_oh
      } else {
        expect read("{way}{ending}") == inches * 16 + sixteenths
      }
    }
  }
}

const gaps = [" ", "-", " -", "- ", " - ", "\t–\u{a0}"]

test "a dash joins the parts of a length, except where it may be a minus" {
  (feet, gap) = (each("17", "17'", "17 ft.", "seventeen feet"), gaps[each(0..6)])
  for inches in [0, 5, 11, 12, 13, 114] {
    for mark in ["", `"`] {
      for fraction in ["7/8", "⅞", "14/16", "14 16ths", "14-16ths", "seven-eighths"] {
        for last_gap in gaps {
          is_minus =
            last_gap.size > 1 or gap.size > 1 and feet == "17" or gap != " " and inches >= 12
          text = "{feet}{gap}{inches}{mark}{last_gap}{fraction}"
          expect (read(text) catch _ { -1 })
            == if is_minus { -1 } else { 17 * foot + inches * inch + 14 }
        }
      }
    }
  }
}

test "a foot or more is never added on after a dash" (from: u16, sixteenths: u16) {
  taken = foot + Int(sixteenths)
  figures = each(
    "{taken / 16} {taken % 16}/16",
    "{taken / 16}.{(taken % 16 * 625).zero_pad(4)}",
    "{taken}/16",
  )
  expect read("{from}{each("", "'")}{gaps[each(1..6)]}{figures}") fails _
}

test "no length begins or ends with a dash" (any_length: Length) {
  (plain, dash) = (length.written(any_length), gaps[each(1..6)])
  expect read(
    each("{dash}{plain}", "{plain}{dash}", "exactly{dash}{plain}", "{plain}{dash}even")
  ) fails _
}

test "hundreds with oh are read only if they begin with one, or are marked as inches" {
  oh = each("oh", "hundred oh")
  for hundreds in 1..=9 {
    for units in 1..=9 {
      said = "{in_words(hundreds)} {oh} {in_words(units)}"
      total = (100 * hundreds + units) * inch
      expect read("{said} inches") == total and read("{said} and a half\"") == total + 8
      for (ending, extra) in [("", 0), (" and a half", 8), (" 3/16", 3)] {
        expect (read("{said}{ending}") catch _ { -1 })
          == if hundreds == 1 { total + extra } else { -1 }
      }

      if hundreds > 1 {
        for ending in ["feet", "feet six inches", "six inches"] {
          expect read("{said} {ending}") fails _
        }
      }
    }
  }
}
