// Damages a data set that has every part of the format.
import ./mistakes { line_end_count }
import ./report { File }
import ./source { Problem }

pub const every_part = """
  *SHOW all *NUM OF CHA 4 *NUM OF STA 1,3 *CHA TYP 3,RN 4,TE *IMP VAL 1-2,1:2
  *DEP CHA 1,1/3:2-3 *APP CHA 2,1-2:3:4 *CHA LIS #1. é <b <c>>/ 1. d/ 2. e/ 3. f/
  #2. <g>/ 1. h/ 2. i/ #3. j/ mm/ #4. k/ *ITE SUB #2. m <n>/ *NEW PAR AT CHA 3-4
  *ITE DES # A <L.>/ 1<a>,1-3<b>/1&2/- 2 3,(-1-)2.5-3-4(-5)/V 4<é> #+ B/ 1,1 2,U
  *INC ITE 1-2
  """

// Damaged input may be refused, but never with a panic, a hang or a line that isn't in the file.
fn expect_survived(contents: [u8]) {
  found = report.describe([File { name: "f", contents }]) catch e {
    if e is Problem(problem) | report.UnmetChoice { problem, .. } {
      expect 1 <= problem.place.line <= line_end_count(contents.utf8_lossy()) + 1
    }

    return
  }

  expect not found.descriptions.is_empty()
}

test "any one damaged byte is survived" {
  expect report.describe([File { name: "f", contents: every_part.bytes }]).descriptions.size == 2
  for at in 0..every_part.size {
    for byte in concat(["<>/#*,-&:.()+ 049V", [0xff]]) {
      var contents = copy every_part.bytes
      contents[at] = byte
      expect_survived(contents)
    }
  }
}

test "any cut or insertion is survived" (position: u16, removed: u8, inserted: List<u8>) {
  start = Int(position) % every_part.size
  end = min(start + removed, every_part.size)
  expect_survived(concat([every_part.bytes[..start], inserted, every_part.bytes[end..]]))
}
