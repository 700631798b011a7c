// Which characters and taxa are to be described.
import ./directives { Directive }

// The numbers that the INCLUDE and EXCLUDE directives of one kind list.
pub data Choice { included: Set<Int>, excluded: Set<Int> }

pub fn Choice.has(self, number: Int) -> Bool {
  (@included.is_empty() or @included.has(number)) and not @excluded.has(number)
}

pub fn read_characters(all: [Directive], count: Size) -> Choice {
  Choice {
    included: directives.numbers(all, :include_characters, "character", count),
    excluded: directives.numbers(all, :exclude_characters, "character", count),
  }
}
