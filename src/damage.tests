// Damages a data set that has every part of the format.
import ./data_set { Refusal }
import ./helpers { describe_file, every_part, line_end_count }
import ./source { Problem }

// Damaged input may be refused, but never with a panic, a hang or a line that isn't in the file.
fn expect_survived(contents: [u8]) {
  found = describe_file(contents) catch e {
    if e is Problem { place, .. } | Refusal { place: some(place), .. } {
      expect 1 <= place.line <= line_end_count(contents.utf8_lossy()) + 1
    }

    return
  }

  expect not found.descriptions.is_empty()
}

test "any one damaged byte is survived" {
  expect describe_file(every_part).descriptions.size == 2
  for at in 0..every_part.size {
    for byte in concat(["<>/#*,-&:.()+ 049V", [0xff]]) {
      var contents = copy every_part.bytes
      contents[at] = byte
      expect_survived(contents)
    }
  }
}

test "any cut or insertion is survived" (position: u16, removed: u8, inserted: List<u8>) {
  start = Int(position) % every_part.size
  end = min(start + removed, every_part.size)
  expect_survived(concat([every_part.bytes[..start], inserted, every_part.bytes[end..]]))
}
