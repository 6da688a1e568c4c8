// The lines of a rules file that aren't in a group of affixes, such as `SET UTF-8`. Most settings,
// such as TRY and REP, only shape the checker's suggestions, and are ignored.
import ./checker { Checker, SetLine }
import ./flags { Flag, FlagStyle, style_named }
import ./lines { Line, content_of, line_at }
import ./meaning { begins_with, is_conversion }
import ./roles { Role }
import ./rule { Rule }
import ./words

// A line of the rules file, and its words.
pub type Statement { pub readonly line: Line, pub readonly fields: List<Str> }
  claim @fields.map(field => field.bytes) == @line.text.bytes.word_list()

// The settings that hold for the whole file, wherever they stand.
pub type Settings {
  pub readonly may_strip_all: Bool,
  pub readonly checker: Checker,
  declarations: List<Declaration>,
}

// A setting that gives the flags in its value some other meaning than a group of affixes.
data Declaration { line: Line, setting: Str, value: Str }

const flag_settings: List<Text> = [
  "CIRCUMFIX", "COMPOUNDBEGIN", "COMPOUNDEND", "COMPOUNDFLAG", "COMPOUNDFORBIDFLAG", "COMPOUNDLAST",
  "COMPOUNDMIDDLE", "COMPOUNDPERMITFLAG", "COMPOUNDROOT", "COMPOUNDRULE", "FORBIDDENWORD",
  "FORCEUCASE", "KEEPCASE", "LEMMA_PRESENT", "NEEDAFFIX", "NONGRAMSUGGEST", "NOSUGGEST",
  "ONLYINCOMPOUND", "PSEUDOROOT", "SUBSTANDARD", "WARN",
]

const compound_operators = ascii_set("()*?")

spec fn texts_of(statements: [Statement]) -> List<[u8]> {
  statements.map(statement => statement.line.text.bytes)
}

pub fn statements_in(file: [u8]) -> List<Statement> {
  claim if succeeds { texts_of(result) == content_of(file) }
  claim if succeeds {
    every statement in result { statement.line.text == line_at(file, statement.line.number) }
  }

  lines.read(file).map(line => Statement { line, fields: line.text.words().list() })
}

// This refuses nothing. `style_after` and `Settings.roles` do, so that a mistake in an earlier
// group is reported first.
pub fn read(statements: [Statement]) -> Settings {
  claim every file: List<u8> {
    if texts_of(statements) == content_of(file) {
      (result.checker.set_line is :plain) == meaning.says_utf8(file) and every word: Text {
        result.checker.matches(word) == meaning.can_match(file, word)
      }
    }
  }

  var set_line = SetLine.missing, may_strip_all = false, has_compound_count = false
  var iconv_lines = List<Statement>(), declarations = List<Declaration>()
  for done, statement in statements {
    invariant texts_of(iconv_lines)
      == texts_of(statements)[..done].filter(line => begins_with(line, "ICONV"))
    invariant (set_line is not :missing)
      == any line in texts_of(statements)[..done] { begins_with(line, "SET") }
    invariant (set_line is :plain)
      == any earlier in statements[..done] { earlier.fields is ["SET", "UTF-8"] }

    match statement.fields {
      ["SET", "UTF-8"] => set_line = :plain
      ["SET", ..] => if set_line is :missing { set_line = :annotated }
      ["FULLSTRIP", ..] => may_strip_all = true
      ["ICONV", ..] => iconv_lines.push(statement)

      // The first COMPOUNDRULE line only counts the others.
      ["COMPOUNDRULE", ..] if not has_compound_count => has_compound_count = true
      [setting, value, ..] if flag_settings.any(name => name == setting) => {
        declarations.push(Declaration { line: statement.line, setting, value })
      }
      else => {}
    }
  }

  Settings { may_strip_all, checker: Checker(set_line, conversions_in(iconv_lines)), declarations }
}

// The FROM and TO of each ICONV line that changes something.
fn conversions_in(iconv_lines: [Statement]) -> Map<List<u8>, Text> {
  spec stated = texts_of(iconv_lines)
  claim every i, line in stated {
    if is_conversion(i, line) { result.has(line.word_list()[1]) }
  }

  claim every from, _ in result {
    any i, line in stated { is_conversion(i, line) and line.word_list()[1] == from }
  }

  var conversions = Map<List<u8>, Text>()
  for position, statement in iconv_lines {
    // The map has each conversion so far, and no other.
    invariant every i in 0..position {
      if is_conversion(i, stated[i]) { conversions.has(stated[i].word_list()[1]) }
    }

    invariant every from, _ in conversions {
      any i in 0..position {
        is_conversion(i, stated[i]) and stated[i].word_list()[1] == from
      }
    }

    [_, from, to, ..] = statement.fields else continue
    is_count = position == 0 and from.bytes.all(byte => byte.is_digit()) and to.starts_with("#")
    if from != to and not is_count { conversions[from.bytes] = to }
  }

  conversions
}

// Returns the style of the flags below this setting, or refuses a setting that would change how
// every stem or rule is read. FLAG is the one setting whose place in the file matters.
pub fn style_after(statement: Statement, style: FlagStyle, follows_a_rule: Bool) -> FlagStyle {
  claim if succeeds and follows_a_rule { result == style }

  line = statement.line
  match statement.fields {
    ["SET", "UTF-8", ..] => style
    ["SET", ..] => fail line.mistake("only SET UTF-8 is supported, so convert both files first")
    ["FLAG", ..] if follows_a_rule => fail line.mistake("FLAG has to come before the first group")
    ["FLAG", ..] => style_named(statement.fields.get(1) else "")
      else fail line.mistake("expected FLAG long, FLAG num or FLAG UTF-8")
    ["AF" | "COMPLEXPREFIXES" | "IGNORE", ..] =>
      fail line.mistake("{statement.fields[0]} isn't supported")
    else => style
  }
}

// If a group's flag also allowed compounds, say, then a stem that was given it would accept words
// that no rule forms. So that's refused.
pub fn Settings.roles(self, style: FlagStyle, groups: Map<Flag, List<Rule>>) -> Map<Flag, Role> {
  claim if succeeds {
    every flag, _ in result {
      style.is_flag(flag) and words.is_clean(flag) and not groups.has(flag)
    }
  }

  var found = Map<Flag, Role>()
  for declaration in @declarations {
    Declaration { line, setting, value } = declaration
    runs: List<Str> = if setting == "COMPOUNDRULE" {
      value.split_in(compound_operators)
    } else {
      [value]
    }

    for run in runs {
      some(flags) = style.split(run) else continue
      role = roles.declared_by(setting, flags.size)
      for flag in flags {
        if groups.has(flag) {
          fail line.mistake("{setting} uses flag {flag}, which also names a group of affixes")
        }

        // No dictionary could hold an invisible flag.
        if words.refusal(flag) is not none { continue }
        is_shared = found.get(flag) is some(earlier) and earlier != role
        found[flag] = if is_shared { :shared } else { role }
      }
    }
  }

  found
}
