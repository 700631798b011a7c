// Finds the line that a byte of a file is on, without counting from the top each time.

// Lines are counted from 1. Each ends with LF, CR LF or CR, which is part of it.
pub spec fn line_of(text: [u8], at: Int) -> Int {
  if at <= 0 or at > text.size { return 1 }
  line_of(text, at - 1) + match (text[at - 1], text.get(at)) {
    ('\r', some('\n')) => 0
    ('\r' | '\n', _) => 1
    else => 0
  }
}

pub type Lines { pub readonly text: ProofOnly<List<u8>>, ends: List<Size> }
  claim @ends.size == line_of(@text, @text.size) - 1
  // The ends that come before a byte are the first in the list, one for each earlier line.
  claim every at in 0..=@text.size {
    every index, end in @ends { (end < at) == (index < line_of(@text, at) - 1) }
  }

pub fn Lines.new(text: [u8]) -> Lines {
  claim result.text == text

  var ends = List<Size>()
  for at, byte in text {
    if byte == '\n' or (byte == '\r' and text.get(at + 1) != '\n') { ends.push(at) }
  }

  Lines { text: proof_only(text), ends }
}

pub fn Lines.line_at(self, at: Size) -> Int {
  claim if at <= @text.size { result == line_of(@text, at) }

  1 + @ends.partition_point(end => end < at)
}

test "a line feed belongs to the line that it ends" {
  lines = Lines.new("a\r\n\nb")
  expect List.filled_by(6, at => lines.line_at(at)) == [1, 1, 1, 2, 3, 3]
}
