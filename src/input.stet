// What the map and the report files have in common: a statement on each line, made of words.
import unicode

// A line that was refused. Lines are counted from 1.
pub data BadLine { line_number: Int, reason: Text }

// Why a statement was refused, before its line is known.
pub data Refusal { reason: Text }

// Calls `handle` with the number and the words of each line that isn't blank or a comment.
pub fn each_statement(text: Str, handle: fn(Int, [Str]) fails Refusal) {
  for index, whole in text.lines() {
    // A no-break space is part of a word, so it isn't trimmed.
    line = unicode.trim_where(whole, char => char is ' ' | '\t' or is_break(char))

    // An editor shows this as two lines, but a comment or a note would swallow the second.
    if first_break(line) is some(name) {
      fail BadLine {
        line_number: index + 1,
        reason: "lines have to end with LF or CR LF, not {name}",
      }
    }

    if line.is_blank() or line.starts_with("#") { continue }
    handle(index + 1, line.words().list()) catch refusal {
      fail BadLine { line_number: index + 1, reason: refusal.reason }
    }
  }
}

fn is_break(char: Char) -> Bool {
  char is '\r' | '\u{b}' | '\u{c}' | '\u{85}' | '\u{2028}' | '\u{2029}'
}

// Names the first line break in the line.
fn first_break(line: Str) -> Text? {
  for char in line.chars {
    if char == '\r' { return "CR" }
    if is_break(char) { return "U+{Int(char).hex(4).upper_ascii()}" }
  }

  none
}

pub fn refusal(reason: Str) -> Refusal { Refusal { reason } }
