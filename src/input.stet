// What the map and the report files have in common: a statement on each line, made of words.
import unicode

// A line that was refused. Lines are counted from 1.
pub data BadLine { line_number: Int, reason: Text }

// Why a statement was refused, before its line is known.
pub data Refusal { reason: Text }

// Calls `handle` with the number and the words of each line that isn't blank or a comment.
pub fn each_statement(text: Str, handle: fn(Int, [Str]) fails Refusal) {
  for index, line in text.lines() {
    // An editor shows this as two lines, but a comment or a note would swallow the second.
    if inner_break(line) is some(name) {
      fail BadLine {
        line_number: index + 1,
        reason: "lines have to end with LF or CR LF, not {name}",
      }
    }

    if line.is_blank() or line.trim().starts_with("#") { continue }
    handle(index + 1, line.words().list()) catch refusal {
      fail BadLine { line_number: index + 1, reason: refusal.reason }
    }
  }
}

// Names the first line break that has words on both sides of it.
fn inner_break(line: Str) -> Text? {
  for char in unicode.trim(line).chars {
    match char {
      '\r' => return "CR"
      '\u{b}' | '\u{c}' | '\u{85}' | '\u{2028}' | '\u{2029}' =>
        return "U+{Int(char).hex(4).upper_ascii()}"
      else => {}
    }
  }

  none
}

pub fn refusal(reason: Str) -> Refusal { Refusal { reason } }
