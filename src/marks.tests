test "italics and bold stand for nothing, and needn't pair up" {
  expect clean(`\i{}Poa\i0{} L.`) == "Poa L."
  expect clean(`é\b0{}\b{}\b{}é\i{}`) == "éé"
  expect clean("") == ""
}

test "anything else with a backslash stays as written" {
  written = each(`\par{}`, `\I{}`, `\i`, `\i {}`, `\i{`, `\i1{}`, `\b00{}`, `\bi{}`, `\é`, `\\`)
  expect clean(written) == written
  expect clean(`\b{}` + written + `\b0{}`) == written
}

test "what cleaning leaves isn't cleaned again" { expect clean(`\\i{}i{}`) == `\i{}` }
