// What a search of one log should print, worked out slowly from the rules in NOTES.md.
pub fn expected_lines(label: Str, log: [u8], text: [u8]) -> List<u8> {
  var printed = List<u8>(), line = List<u8>(), number = 1, holds_text = false
  for at, byte in log {
    if byte != '\n' { line.push(byte) }
    holds_text = holds_text or line.ends_with(text)
    if byte == '\n' or at == log.size - 1 {
      if holds_text { printed.extend(concat(["{label}{number}:", line, "\n"])) }
      line.clear()
      number += 1
      holds_text = false
    }
  }

  printed
}

// Makes a log in which a short text of a's and b's is often found, and often nearly found.
pub fn few_letters(picks: [u8]) -> List<u8> { picks.map(pick => "aaabb\r\u{0}\n"[Int(pick) % 8]) }
