// Where a household stands.

pub table Answer | label: Str         | is_undecided: Bool {
  signed         | "Signed up"        | false
  thinking       | "Thinking it over" | true
  not_asked      | "Not asked yet"    | true
  declined       | "Said no"          | false
}

// What came of a knock on the door, or a call.
pub table Outcome | label: Str {
  signed          | "Yes, signed up"
  thinking        | "Thinking it over"
  declined        | "No, thank you"
  nobody_home     | "Nobody home"
}

pub table Outcome.answer(self) -> Answer? {
  :signed      => :signed
  :thinking    => :thinking
  :declined    => :declined
  :nobody_home => none
}

// No visit puts words in a household's mouth, and only "Nobody home" leaves its answer alone.
claim every outcome: Outcome { (outcome.answer() == :signed) == (outcome == :signed) }
claim every outcome: Outcome { (outcome.answer() == :declined) == (outcome == :declined) }
claim every outcome: Outcome { (outcome.answer() is none) == (outcome == :nobody_home) }
