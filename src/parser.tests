fn rule_in(text: Str) -> Rule {
  :rule(rule) = meaning_of(text) else panic("it can't be read")
  rule
}

fn mistake_in(text: Str) -> Text {
  :unreadable(message) = meaning_of(text) else panic("it can be read")
  message
}

test "a rule has conditions, notes and an ending" {
  expect rule_in("If north is not wall AND a+1>=-2 then set b to chalk east, mark 3, move north")
    == Rule {
      conditions: [
        Condition {
          text: "north is not wall",
          is_negated: true,
          question: :square_is(:north, :wall),
        },
        Condition {
          text: "a + 1 >= - 2",
          is_negated: false,
          question: :compare(
            :arithmetic(:remembered(:a), :plus, :literal(1)),
            :at_least,
            :value(:literal(-2)),
          ),
        },
      ],
      notes: [:set(:b, :value(:chalk(:east))), :mark(:value(:literal(3)))],
      ending: :move(:north),
    }
}

expect rule_in("always move toward berry").ending == :move_toward(:berry)
expect rule_in("always\u{a0}move\trandomly").ending == :move_randomly
expect rule_in("if not see rival then again").conditions[0].is_negated
expect not rule_in("if not here is not home then drop").conditions[0].is_negated
expect rule_in("always set d to -999, wait").notes == [:set(:d, :value(:literal(-999)))]

test "lines keep their numbers past comments, blank lines and mistakes" {
  lines = parse("\u{feff}# Mine\r\n\r\nalways fly\r\n  always wait  # for now\r\n").lines
  expect lines.map(line => line.number) == [3, 4]
  expect lines[0].meaning is :unreadable(_) and lines[1].meaning is :rule(_)
  expect lines[1].text == "always wait"
}

expect parse("").lines.is_empty()

test "a mistake says what was expected" {
  expect mistake_in("pick") == `Expected "if" or "always", but found "pick".`
  expect mistake_in("if bumped wait") == `Expected "and" or "then", but found "wait".`
  expect mistake_in("if here berry then pick") == `Expected "is", but found "berry".`
  expect mistake_in("if a == 1 then pick") == `Expected =, !=, <, <=, > or >=, but found "==".`
  expect mistake_in("always pick, drop") == `Expected the rule to end there, but found ",".`
  expect mistake_in("always set e to 1, wait") == `Expected a, b, c or d, but found "e".`
  expect mistake_in("always mark 1")
    == "Expected a comma and then move, pick, drop, wait or again, but the line ended."
  expect mistake_in("if see bérry then pick")
    .ends_with("chalk or free, but found \"bérry\". {advice_on("00E9")}")
  expect mistake_in("if hungry then pick").starts_with("Expected a condition, such as")
}

fn advice_on(code: Str) -> Text {
  "Rules can't use its character U+{code}, so type that part again."
}

test "a mistake names an odd character in the word that it found, and nowhere else" {
  expect mistake_in("if a ≥ 1 then wait").ends_with(advice_on("2265"))
  expect mistake_in("always “wait”").ends_with(advice_on("201C"))
  expect mistake_in("always 🤖").ends_with(advice_on("1F916"))
  expect mistake_in("always \u{7f}").ends_with(advice_on("007F"))
  expect mistake_in("always ~").ends_with(`but found "~".`)
  expect mistake_in("always fly é").ends_with(`but found "fly".`)
  for source in ["always wait # é", "always\u{a0}wait"] {
    expect parse(source).lines[0].meaning is :rule(_)
  }
}

test "whatever is pasted into a rule, the message's number leads back to its first character" (
  first: Char,
  later: Char,
  place: u8,
) {
  rule = "if not north is wall and see rival and a + 1 >= -2 then set b to 3, move toward berry"
  at = Int(place) % (rule.size + 1)

  // What's printable ASCII or a space is moved to another plane, where it's neither.
  odd = [first, later].map(character => {
    is_plain = character is ' '..='~' or character.is_space()
    Char.of(u32(Int(character) + if is_plain { 0x10000 } else { 0 })) else panic("it's a character")
  })

  message = mistake_in("{rule[..at]}{odd[0]}{odd[1]}{rule[at..]}")
  code = (message.cut_text("U+").1 else "").cut(',').0
  expect message.ends_with("\". {advice_on(code)}")
  expect code.size >= 4 and code == code.upper_ascii()
  expect code.parse_digits(16) is some(number) and Int(number) == Int(odd[0])
}

test "a number that's too large is a mistake" {
  number = each("1000", "-1000", "99999999999999999999999")
  expect mistake_in("if a < {number} then wait").starts_with("Expected a number from -999 to 999")
}

const vocabulary = """
  if always and then not is here north west see bumped berry home a d carrying chalk 0 999 1000
  - + / = <= , set to mark move toward randomly pick again
  """

test "any words make one line, which is a rule or has a mistake" (start: u8, picks: List<u8>) {
  words = vocabulary.words().list()
  opening = ["if", "always", "if a", "if bumped then"][start % 4]
  text = "{opening} {picks.map(pick => words[Int(pick) % words.size]).join(" ")}"
  expect parse(text).lines.size == 1
}

test "any text can be read" (source: Text) {
  expect parse(source).lines.size <= source.lines().size
}
