// What the map and the report files have in common: a statement on each line, made of words.

// A line that was refused. Lines are counted from 1.
pub data BadLine { line_number: Int, reason: Text }

// Why a statement was refused, before its line is known.
pub data Refusal { reason: Text }

// Calls `handle` with the number and the words of each line that isn't blank or a comment.
pub fn each_statement(text: Str, handle: fn(Int, [Str]) fails Refusal) {
  for index, line in text.lines() {
    // An editor shows this as two lines, but a comment or a note would swallow the second.
    if line.trim().has('\r') {
      fail BadLine { line_number: index + 1, reason: "lines have to end with LF or CR LF, not CR" }
    }

    if line.is_blank() or line.trim().starts_with("#") { continue }
    handle(index + 1, line.words().list()) catch refusal {
      fail BadLine { line_number: index + 1, reason: refusal.reason }
    }
  }
}

pub fn refusal(reason: Str) -> Refusal { Refusal { reason } }
