fn statements(text: Str) -> List<Text> {
  var found = List<Text>()
  each_statement(text, (_, words) => found.push(words.join(" ")))
  found
}

// The characters after which Unicode's line breaking rules require a new line.
fn is_mandatory_break(code: Int) -> Bool { code is 0x0A..=0x0D | 0x85 | 0x2028 | 0x2029 }

test "whatever an editor shows as two lines is read as two or refused, and nothing else is" {
  first = each("# comment", "words")
  for code in 0..0x10000 {
    between = Char.of(u32(code)) else continue
    text = "{first}{between}second"
    if between == '\n' {
      expect statements(text).last() == "second"
    } else if is_mandatory_break(code) {
      expect statements(text) fails BadLine { line_number: 1, .. }
    } else {
      expect statements(text).size == if first == "words" { 1 } else { 0 }
    }
  }
}

test "a break at the end of a line hides nothing, and is accepted" {
  ending = each("\r", "\u{b}", "\u{c}", "\u{85}", "\u{2028}", "\u{2029}")
  expect statements("# comment{ending}\nsecond") == ["second"]
}

test "no word has a line break in it, and nothing else but spaces and tabs is dropped" {
  for code in 0..0x10000 {
    char = Char.of(u32(code)) else continue
    is_ignored = is_mandatory_break(code) or char is ' ' | '\t'
    expect statements("\n{char}word{char}")
      == if is_ignored { ["word"] } else if char == '#' { [] } else { ["{char}word{char}"] }
  }
}

// What may stand at either end of a line. The last two are parts of words, though they don't show.
table Filler          | text: Str {
  space               | " "
  tab                 | "\t"
  carriage_return     | "\r"
  vertical_tab        | "\u{b}"
  form_feed           | "\u{c}"
  next_line           | "\u{85}"
  line_separator      | "\u{2028}"
  paragraph_separator | "\u{2029}"
  no_break_space      | "\u{a0}"
  zero_width_space    | "\u{200b}"
}

test "a break is ignored outside a line's words, and refused anywhere else" (
  before: List<Filler>,
  after: List<Filler>,
) {
  parts = before.map(it => it.text) + ["word"] + after.map(it => it.text)
  is_in_word = parts.map(part => part is "word" | "\u{a0}" | "\u{200b}")
  first = is_in_word.find(true) else panic("there's a word")
  last = is_in_word.find_last_where(it => it) else panic("there's a word")
  inner = parts[first..last + 1].join("")
  if inner.char_list().any(char => is_mandatory_break(Int(char))) {
    expect statements(parts.join("")) fails BadLine { line_number: 1, .. }
  } else {
    expect statements(parts.join("")) == [inner.words().list().join(" ")]
  }
}

test "a line is still blank, or a comment, after a break" {
  opening = each("\r", "\u{b}", "\u{c}", "\u{85}", "\u{2028}", "\u{2029}")
  expect statements("{opening}\n {opening} # comment\nthird") == ["third"]
}
