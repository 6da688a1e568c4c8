// One prefix or suffix rule, and what it makes of a word.
import ./condition { Condition }
import ./flags { Flag }

pub type Side = prefix | suffix

pub data Rule {
  flag: Flag,
  side: Side,
  strip: Text,
  add: Text,
  condition: Condition,
  // A prefix and a suffix can be on one word only if both of their rules combine.
  combines: Bool,
  may_strip_all: Bool,
  line_number: Int,
}

// Says whether the rule turns `base` into `word`. The condition is about the base, before anything
// is stripped from it.
pub spec fn Rule.turns(self, base: Str, word: Str) -> Bool {
  letters = base.char_list()
  kept = base.size - @strip.size
  if kept < 0 or (kept == 0 and not @may_strip_all) or word.size == 0 { return false }
  match @side {
    :prefix => base.bytes[..@strip.size] == @strip.bytes
      and word.bytes == @add.bytes + base.bytes[@strip.size..]
      and @condition.holds_at(letters, 0)
    :suffix => base.bytes[kept..] == @strip.bytes
      and word.bytes == base.bytes[..kept] + @add.bytes
      and @condition.holds_at(letters, letters.size - @condition.slots.size)
  }
}

// Returns none if the rule doesn't apply to this base.
pub fn Rule.apply(self, base: Str) -> Text? {
  claim every word: Text { (result == word) == @turns(base, word) }

  kept = try match @side {
    :prefix => base.strip_prefix(@strip)
    :suffix => base.strip_suffix(@strip)
  }

  if kept.is_empty() and (not @may_strip_all or @add.is_empty()) { return none }

  match @side {
    :prefix if @condition.matches_start(base) => @add + kept
    :suffix if @condition.matches_end(base) => kept + @add
    else => none
  }
}
