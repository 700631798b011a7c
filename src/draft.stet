// Text that's being written. It lets a claim say what the text has to contain, and leave the
// wording around that free.

// Whether the text has each of the phrases, whole and in this order, with no overlap.
pub spec fn says(text: [u8], phrases: [Text]) -> Bool {
  last = phrases.last() else return true
  any at in 0..=text.size {
    appears_at(text, last, at) and says(text[..at], phrases[..phrases.size - 1])
  }
}

pub type Draft {
  pub readonly text: Text = "",
  pub readonly said: ProofOnly<List<Text>> = proof_only([]),
}
  claim says(@text, @said)

pub fn Draft.new() -> Draft { Draft {} }

// Adds a phrase that claims keep track of, such as a state or a number.
pub fn Draft.say(edit self, phrase: Text) {
  claim @said == old @said + [phrase]

  prove appears_at(@text + phrase, phrase, @text.size)
  @text.add(phrase)
  @said = proof_only(@said + [phrase])
}

// Adds wording or punctuation.
pub fn Draft.add(edit self, words: Str) {
  claim @said == old @said

  @text.add(words)
}
