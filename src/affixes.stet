// The rules file, in Hunspell's .aff format. A group is a header and as many rules as it counts:
//
//     SFX S Y 2               side, flag, whether it combines, and the count
//     SFX S y ies [^aeiou]y   side, flag, what to strip, what to add, and the condition
//     SFX S 0 s   [^y]
import ./checker { Checker }
import ./condition { Condition }
import ./flags { Flag, FlagStyle, style_named }
import ./lines { Line, line_at }
import ./meaning
import ./roles { Mark, Role }
import ./rule { Rule, Side }
import ./words

// A flag has the rules of every group that names it, so it may have both prefixes and suffixes.
pub type Affixes {
  pub readonly style: FlagStyle,
  pub readonly groups: Map<Flag, List<Rule>>,
  pub readonly roles: Map<Flag, Role>,
  pub readonly checker: Checker,
  has_utf8_line: Bool,
}
  // Each flag, and whatever a rule adds, can be written in a dictionary.
  claim every flag, rules in @groups {
    @style.is_flag(flag)
      and words.is_clean(flag)
      and every rule in rules { words.is_clean(rule.add) }
  }

  // So can a flag that has a role, and it forms no word.
  claim every flag, _ in @roles {
    @style.is_flag(flag) and words.is_clean(flag) and not @groups.has(flag)
  }

// Unknown settings are ignored, so nearly any text can be read as rules. This says whether the file
// had a rule, or a line that says just SET UTF-8.
pub fn Affixes.are_recognized(self) -> Bool {
  @has_utf8_line or @groups.any((_, rules) => not rules.is_empty())
}

// The flag to write for a mark, or none if the rules have no flag that means just that.
pub fn Affixes.flag_for(self, mark: Mark) -> Flag? {
  claim (result is not none) == @declares(mark)
  claim if result is some(flag) { @roles.get(flag) == :mark(mark) }

  for flag, role in @roles {
    if role == :mark(mark) { return flag }
  }

  none
}

pub spec fn Affixes.declares(self, mark: Mark) -> Bool {
  any _, role in @roles { role == :mark(mark) }
}

data Header { side: Side, flag: Flag, combines: Bool, count: u64 }

// Settings that change how every stem or rule is read.
const unsupported_settings: List<Text> = ["AF", "COMPLEXPREFIXES", "IGNORE"]

// Settings that give a flag some other meaning than a group of affixes.
const flag_settings: List<Text> = [
  "CIRCUMFIX", "COMPOUNDBEGIN", "COMPOUNDEND", "COMPOUNDFLAG", "COMPOUNDFORBIDFLAG", "COMPOUNDLAST",
  "COMPOUNDMIDDLE", "COMPOUNDPERMITFLAG", "COMPOUNDROOT", "COMPOUNDRULE", "FORBIDDENWORD",
  "FORCEUCASE", "KEEPCASE", "LEMMA_PRESENT", "NEEDAFFIX", "NONGRAMSUGGEST", "NOSUGGEST",
  "ONLYINCOMPOUND", "PSEUDOROOT", "SUBSTANDARD", "WARN",
]

const compound_operators = ascii_set("()*?")

table side_named(keyword: Str) -> Side? {
  "PFX" => :prefix
  "SFX" => :suffix
  else  => none
}

// Says whether the line has the rule's side, flag, affixes and condition.
spec fn states(style: FlagStyle, line: [u8], rule: Rule) -> Bool {
  fields = line.word_list()
  fields.size >= 4
    and fields[0] == (if rule.side is :prefix { "PFX" } else { "SFX" })
    and style.flags_in(fields[1]) == [rule.flag.bytes]
    and rule.strip == (if fields[2] == "0" { [] } else { fields[2] })
    and rule.add == (if fields[3] == "0" { [] } else { fields[3] })
    and rule.condition.source == (if fields.size > 4 { fields[4] } else { "." })
}

spec fn Affixes.are_stated_in(self, file: [u8]) -> Bool {
  every flag, rules in @groups {
    every rule in rules {
      rule.flag == flag and states(@style, line_at(file, rule.line_number), rule)
    }
  }
}

pub fn parse(file: [u8]) -> Affixes {
  // The line that an explanation names for a rule is the one that states it.
  claim if succeeds { result.are_stated_in(file) }
  claim if succeeds { result.are_recognized() == meaning.are_rules(file, result) }
  claim if succeeds {
    every word: Text {
      result.checker.matches(word) == meaning.can_match(file, word)
    }
  }

  content = lines.read(file).filter(line => not line.text.starts_with("#"))

  // Unknown settings are ignored, so a dictionary would pass as rules, and its words would be lost.
  if content.first() is some(first) and first.is_number() {
    fail first.mistake("this looks like a dictionary, but the rules have to come first")
  }

  may_strip_all = content.any(line => line.text.words().first() == "FULLSTRIP")
  var affixes = Affixes {
    style: :ascii,
    groups: Map(),
    roles: Map(),
    checker: checker.parse(file),
    has_utf8_line: has_utf8_line(file),
  }

  var at = 0
  while content.get(at) is some(line) {
    invariant affixes.are_stated_in(file) and affixes.roles.is_empty()

    at += 1
    fields = line.text.words().list()
    side = side_named(fields[0]) else {
      affixes.read_setting(line, fields)
      continue
    }

    header = parse_header(line, side, affixes.style)
    for found in 0..header.count {
      invariant affixes.style.is_flag(header.flag) and affixes.are_stated_in(file)

      if at == content.size or not header.has(content[at], affixes.style) {
        fail line.mistake("this header counts {header.count}, but the group has {found}")
      }

      rule = parse_rule(content[at], header, may_strip_all)
      prove states(affixes.style, line_at(file, rule.line_number), rule)
      affixes.groups.get_or_insert(header.flag, []).push(rule)
      at += 1
    }
  }

  affixes.roles = affixes.read_roles(content)
  affixes
}

fn has_utf8_line(file: [u8]) -> Bool {
  claim if succeeds { result == meaning.says_utf8(file) }

  lines.read(file).any(line => line.text.words().list() is ["SET", "UTF-8"])
}

// If a group's flag also allowed compounds, say, then a stem that was given it would accept words
// that no rule forms. So that's refused.
fn Affixes.read_roles(self, content: [Line]) -> Map<Flag, Role> {
  claim if succeeds {
    every flag, _ in result {
      @style.is_flag(flag) and words.is_clean(flag) and not @groups.has(flag)
    }
  }

  var found = Map<Flag, Role>()
  first_compound_rule = content.find_where(line => line.text.words().first() == "COMPOUNDRULE")
  for index, line in content {
    [setting, value, ..] = line.text.words().list() else continue

    // The first COMPOUNDRULE line only counts the others.
    if index == first_compound_rule or not flag_settings.any(name => name == setting) { continue }
    runs: List<Str> = if setting == "COMPOUNDRULE" {
      value.split_in(compound_operators)
    } else {
      [value]
    }

    for run in runs {
      some(flags) = @style.split(run) else continue
      role = roles.declared_by(setting, flags.size)
      for flag in flags {
        if @groups.has(flag) {
          fail line.mistake("{setting} uses flag {flag}, which also names a group of affixes")
        }

        // No dictionary could hold an invisible flag.
        if words.refusal(flag) is not none { continue }
        is_shared = found.get(flag) is some(earlier) and earlier != role
        found[flag] = if is_shared { :shared } else { role }
      }
    }
  }

  found
}

// Most settings, such as TRY and REP, only shape the checker's suggestions.
fn Affixes.read_setting(edit self, line: Line, fields: [Str]) {
  proved require @roles.is_empty()
  claim identical(@groups, old @groups) and (@groups.is_empty() or @style == old @style)

  match fields {
    ["SET", "UTF-8", ..] => {}
    ["SET", ..] => fail line.mistake("only SET UTF-8 is supported, so convert both files first")
    ["FLAG", ..] => {
      if not @groups.is_empty() { fail line.mistake("FLAG has to come before the first group") }
      @style = style_named(fields.get(1) else "")
        else fail line.mistake("expected FLAG long, FLAG num or FLAG UTF-8")
    }
    [setting, ..] if unsupported_settings.any(name => name == setting) => {
      fail line.mistake("{setting} isn't supported")
    }
    else => {}
  }
}

fn parse_header(line: Line, side: Side, style: FlagStyle) -> Header {
  claim if succeeds { style.is_flag(result.flag) and words.is_clean(result.flag) }

  fields = line.text.words().list()
  if fields is not [_, _, "Y" | "N", _, ..] or fields[3].to_u64() is not some(count) {
    fail line.mistake(
      "expected a header such as `SFX S Y 2`. Is the count of the group above too low?"
    )
  }

  some([flag]) =
    style.split(fields[1]) else fail line.mistake("a flag has to be {style.description}")
  if words.refusal(flag) is not none {
    fail line.mistake("a flag can't be a space or an invisible character")
  }

  Header { side, flag, combines: fields[2] == "Y", count }
}

// Says whether the line begins as this group's rules do.
fn Header.has(self, line: Line, style: FlagStyle) -> Bool {
  [keyword, name, ..] = line.text.words().list() else return false
  side_named(keyword) == @side and style.split(name) is some([flag]) and flag == @flag
}

// Whatever follows the condition is a note on grammar, which doesn't change the words.
fn parse_rule(line: Line, header: Header, may_strip_all: Bool) -> Rule {
  claim if succeeds { words.is_clean(result.add) }

  fields = line.text.words().list()
  [_, _, strip, add, ..] =
    fields else fail line.mistake("expected a rule such as `SFX S y ies [^aeiou]y`")
  if add.has('/') {
    fail line.mistake("an affix with flags of its own isn't supported")
  }

  proof words.joins_cleanly(strip, add)
  if words.refusal(strip + add) is some(reason) { fail line.mistake(reason) }
  condition = Condition.parse(fields.get(4) else ".")
    else fail line.mistake("the condition has a bracket that's unpaired or empty")

  Rule {
    flag: header.flag,
    side: header.side,
    strip: if strip == "0" { "" } else { strip },
    add: if add == "0" { "" } else { add },
    condition,
    combines: header.combines,
    may_strip_all,
    line_number: line.number,
  }
}
