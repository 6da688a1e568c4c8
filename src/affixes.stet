// The rules file, in Hunspell's .aff format. A group is a header and as many rules as it counts:
//
//     SFX S Y 2               side, flag, whether it combines, and the count
//     SFX S y ies [^aeiou]y   side, flag, what to strip, what to add, and the condition
//     SFX S 0 s   [^y]
import ./checker { Checker }
import ./condition { Condition }
import ./flags { Flag, FlagStyle }
import ./lines { line_at }
import ./meaning
import ./roles { Mark, Role }
import ./rule { Rule, Side }
import ./settings { Statement }
import ./words

// A flag has the rules of every group that names it, so it may have both prefixes and suffixes.
pub type Affixes {
  pub readonly style: FlagStyle,
  pub readonly groups: Map<Flag, List<Rule>>,
  pub readonly roles: Map<Flag, Role>,
  pub readonly checker: Checker,
}
  // Each flag, and whatever a rule adds, can be written in a dictionary.
  claim every flag, rules in @groups {
    @style.is_flag(flag)
      and words.is_clean(flag)
      and every rule in rules { words.is_clean(rule.add) }
  }

  // So can a flag that has a role, and it forms no word.
  claim every flag, _ in @roles {
    @style.is_flag(flag) and words.is_clean(flag) and not @groups.has(flag)
  }

// Unknown settings are ignored, so nearly any text can be read as rules. No list of words has
// either of these.
pub fn Affixes.has_rule_or_plain_set_line(self) -> Bool {
  @checker.set_line is :plain or @groups.any((_, rules) => not rules.is_empty())
}

// The flag to write for a mark, or none if the rules have no flag that means just that.
pub fn Affixes.flag_for(self, mark: Mark) -> Flag? {
  claim (result is not none) == @declares(mark)
  claim if result is some(flag) { @roles.get(flag) == :mark(mark) }

  for flag, role in @roles {
    if role == :mark(mark) { return flag }
  }

  none
}

pub spec fn Affixes.declares(self, mark: Mark) -> Bool {
  any _, role in @roles { role == :mark(mark) }
}

data Header { side: Side, flag: Flag, combines: Bool, count: u64 }

table side_named(keyword: Str) -> Side? {
  "PFX" => :prefix
  "SFX" => :suffix
  else  => none
}

// Says whether the line has the rule's side, flag, affixes and condition.
spec fn states(style: FlagStyle, line: [u8], rule: Rule) -> Bool {
  fields = line.word_list()
  fields.size >= 4
    and fields[0] == (if rule.side is :prefix { "PFX" } else { "SFX" })
    and style.flags_in(fields[1]) == [rule.flag.bytes]
    and rule.strip == (if fields[2] == "0" { [] } else { fields[2] })
    and rule.add == (if fields[3] == "0" { [] } else { fields[3] })
    and rule.condition.source == (if fields.size > 4 { fields[4] } else { "." })
}

spec fn Affixes.are_stated_in(self, file: [u8]) -> Bool {
  every flag, rules in @groups {
    every rule in rules {
      rule.flag == flag and states(@style, line_at(file, rule.line_number), rule)
    }
  }
}

pub fn parse(file: [u8]) -> Affixes {
  // The line that an explanation names for a rule is the one that states it.
  claim if succeeds { result.are_stated_in(file) }
  claim if succeeds {
    result.has_rule_or_plain_set_line() == meaning.are_rules(file, result)
  }

  claim if succeeds {
    every word: Text {
      result.checker.matches(word) == meaning.can_match(file, word)
    }
  }

  statements = settings.statements_in(file)
  stated = settings.read(statements)
  content = statements.filter(statement => not statement.line.text.starts_with("#"))

  // Unknown settings are ignored, so a dictionary would pass as rules, and its words would be lost.
  if content.first() is some(first) and first.line.is_number() {
    fail first.line.mistake("this looks like a dictionary, but the rules have to come first")
  }

  var affixes = Affixes { style: :ascii, groups: Map(), roles: Map(), checker: stated.checker }
  var at = 0
  while content.get(at) is some(statement) {
    invariant affixes.are_stated_in(file) and affixes.roles.is_empty()

    at += 1
    side = side_named(statement.fields[0]) else {
      follows_a_rule = not affixes.groups.is_empty()
      affixes.style = settings.style_after(statement, affixes.style, follows_a_rule)
      continue
    }

    header = parse_header(statement, side, affixes.style)
    for found in 0..header.count {
      invariant affixes.style.is_flag(header.flag) and affixes.are_stated_in(file)

      if at == content.size or not header.has(content[at], affixes.style) {
        fail statement.line.mistake("this header counts {header.count}, but the group has {found}")
      }

      rule = parse_rule(content[at], header, stated.may_strip_all)
      prove states(affixes.style, line_at(file, rule.line_number), rule)
      affixes.groups.get_or_insert(header.flag, []).push(rule)
      at += 1
    }
  }

  affixes.roles = stated.roles(affixes.style, affixes.groups)
  affixes
}

fn parse_header(statement: Statement, side: Side, style: FlagStyle) -> Header {
  claim if succeeds { style.is_flag(result.flag) and words.is_clean(result.flag) }

  Statement { line, fields } = statement
  if fields is not [_, _, "Y" | "N", _, ..] or fields[3].to_u64() is not some(count) {
    fail line.mistake(
      "expected a header such as `SFX S Y 2`. Is the count of the group above too low?"
    )
  }

  some([flag]) =
    style.split(fields[1]) else fail line.mistake("a flag has to be {style.description}")
  if words.refusal(flag) is not none {
    fail line.mistake("a flag can't be a space or an invisible character")
  }

  Header { side, flag, combines: fields[2] == "Y", count }
}

// Says whether the line begins as this group's rules do.
fn Header.has(self, statement: Statement, style: FlagStyle) -> Bool {
  [keyword, name, ..] = statement.fields else return false
  side_named(keyword) == @side and style.split(name) is some([flag]) and flag == @flag
}

// Whatever follows the condition is a note on grammar, which doesn't change the words.
fn parse_rule(statement: Statement, header: Header, may_strip_all: Bool) -> Rule {
  claim if succeeds { words.is_clean(result.add) }

  Statement { line, fields } = statement
  [_, _, strip, add, ..] =
    fields else fail line.mistake("expected a rule such as `SFX S y ies [^aeiou]y`")
  if add.has('/') {
    fail line.mistake("an affix with flags of its own isn't supported")
  }

  proof words.joins_cleanly(strip, add)
  if words.refusal(strip + add) is some(reason) { fail line.mistake(reason) }
  condition = Condition.parse(fields.get(4) else ".")
    else fail line.mistake("the condition has a bracket that's unpaired or empty")

  Rule {
    flag: header.flag,
    side: header.side,
    strip: if strip == "0" { "" } else { strip },
    add: if add == "0" { "" } else { add },
    condition,
    combines: header.combines,
    may_strip_all,
    line_number: line.number,
  }
}
