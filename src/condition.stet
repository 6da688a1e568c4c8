// A rule's condition, such as `[^aeiou]y`: a pattern for the first or last letters of a word.

// One position of the pattern. `.` is the negation of no letters.
pub data Slot { letters: List<Char>, is_negated: Bool }

// `source` is the condition as the rules file spells it.
pub data Condition { source: Text, slots: List<Slot> }

// Returns none if a bracket is unpaired or holds nothing. As in Hunspell, there are no ranges, so
// `[a-c]` is three characters.
pub fn Condition.parse(source: Str) -> Condition? {
  claim if result is some(condition) { condition.source == source }

  var slots = List<Slot>(), rest = source
  while rest.next_char() is some(letter) {
    match letter {
      '.' => slots.push(Slot { letters: [], is_negated: true })
      ']' => return none
      '[' => {
        (inside, after) = rest.cut(']')
        letters = inside.trim_prefix("^")
        if letters.is_empty() or letters.has('[') { return none }
        slots.push(Slot { letters: letters.char_list(), is_negated: inside.starts_with("^") })
        rest = try after
      }
      else => slots.push(Slot { letters: [letter], is_negated: false })
    }
  }

  Condition { source, slots }
}

// Says whether the slots match the letters from position `start` on.
pub spec fn Condition.holds_at(self, letters: [Char], start: Int) -> Bool {
  0 <= start <= letters.size - @slots.size
    and every i, slot in @slots { slot.letters.has(letters[start + i]) != slot.is_negated }
}

pub fn Condition.matches_start(self, word: Str) -> Bool {
  claim result == @holds_at(word.char_list(), 0)

  @matches_at(word.char_list(), 0)
}

pub fn Condition.matches_end(self, word: Str) -> Bool {
  claim result == @holds_at(word.char_list(), word.char_list().size - @slots.size)

  letters = word.char_list()
  @matches_at(letters, letters.size - @slots.size)
}

fn Condition.matches_at(self, letters: [Char], start: Int) -> Bool {
  claim result == @holds_at(letters, start)

  if start < 0 or start > letters.size - @slots.size { return false }
  for i, slot in @slots {
    if slot.letters.has(letters[start + i]) == slot.is_negated { return false }
  }

  true
}
