fn statements(text: Str) -> List<Text> {
  var found = List<Text>()
  each_statement(text, (_, words) => found.push(words.join(" ")))
  found
}

// The characters after which Unicode's line breaking rules require a new line.
fn is_mandatory_break(code: Int) -> Bool { code is 0x0A..=0x0D | 0x85 | 0x2028 | 0x2029 }

test "whatever an editor shows as two lines is read as two or refused, and nothing else is" {
  first = each("# comment", "words")
  for code in 0..0x10000 {
    between = Char.of(u32(code)) else continue
    text = "{first}{between}second"
    if between == '\n' {
      expect statements(text).last() == "second"
    } else if is_mandatory_break(code) {
      expect statements(text) fails BadLine { line_number: 1, .. }
    } else {
      expect statements(text).size == if first == "words" { 1 } else { 0 }
    }
  }
}

test "a break at the end of a line hides nothing, and is accepted" {
  ending = each("\r", "\u{b}", "\u{c}", "\u{85}", "\u{2028}", "\u{2029}")
  expect statements("# comment{ending}\nsecond") == ["second"]
}
