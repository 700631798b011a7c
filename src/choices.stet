// Which characters and taxa are to be described.
import ./directives { Directive, Name }
import ./settings

// The numbers that the INCLUDE and EXCLUDE directives of one kind list.
pub data Choice { included: Set<Int>, excluded: Set<Int> }

pub fn Choice.has(self, number: Int) -> Bool {
  claim if @excluded.has(number) { not result }
  claim if not @excluded.has(number) { result == (@included.size == 0 or @included.has(number)) }

  (@included.is_empty() or @included.has(number)) and not @excluded.has(number)
}

pub fn read_characters(directives: [Directive], count: Size) -> Choice {
  Choice {
    included: settings.numbers(directives, :include_characters, "character", count),
    excluded: settings.numbers(directives, :exclude_characters, "character", count),
  }
}

// If there are items, at least one has to be chosen.
pub fn read_items(directives: [Directive], count: Size) -> Choice {
  claim if succeeds and count > 0 {
    any number in 1..=count { result.has(number) }
  }

  choice = Choice {
    included: settings.numbers(directives, :include_items, "taxon", count),
    excluded: settings.numbers(directives, :exclude_items, "taxon", count),
  }

  if count == 0 { return choice }
  for number in 1..count + 1 {
    if choice.has(number) { return choice }
  }

  last = directives.last_where(
    it => it.name == Name.exclude_items and not it.body.is_all_comments()
  ) else panic("only an exclusion can leave no taxon")
  fail last.body.problem("*EXCLUDE ITEMS leaves no taxon to describe")
}

// Whether `--taxon` with this name asks for the taxon. "Poa" matches "Poa annua" but not
// "Poacites".
pub fn matches(wanted: Str, taxon_name: Str) -> Bool {
  claim result == (taxon_name == wanted or (wanted.bytes + [' ']).is_prefix_of(taxon_name.bytes))

  taxon_name.strip_prefix(wanted) is some(rest) and (rest.is_empty() or rest.starts_with(" "))
}
