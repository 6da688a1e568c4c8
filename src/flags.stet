// The four ways in which a rules file can spell its flags.

// A flag as the dictionary spells it. A number has no leading zeros.
pub type Flag = Text

pub table FlagStyle | description: Str {
  ascii             | "one ASCII character"
  unicode           | "one character"
  long              | "two ASCII characters"
  number            | "a number from 1 to 65000"
}

const max_number = 65_000  // This is Hunspell's limit.

// Reads the value of a FLAG line. A file without one has ASCII flags.
pub table style_named(name: Str) -> FlagStyle? {
  "UTF-8" => :unicode
  "long"  => :long
  "num"   => :number
  else    => none
}

// Splits a run of flags, such as the `DGS` of `lock/DGS`. Returns none if it's not in this style.
pub fn FlagStyle.split(self, run: Str) -> List<Flag>? {
  if run.is_empty() or (self is not :unicode and not run.bytes.is_ascii()) { return none }

  var flags = List<Flag>()
  match self {
    :ascii | :unicode => for letter in run.chars { flags.push("{letter}") }
    :long => for at in 0..run.size by 2 { flags.push(try run.slice(at, at + 2)) }
    :number => for digits in run.split(',') {
      number = try digits.to_u64()
      if number < 1 or number > max_number { return none }
      flags.push("{number}")
    }
  }

  flags
}

pub fn FlagStyle.join(self, flags: [Flag]) -> Text {
  flags.join(if self is :number { "," } else { "" })
}

test "each style splits a run of flags, and joins it again" {
  (style, run, flags) = each(
    (FlagStyle.ascii, "D1!", "D 1 !"),
    (FlagStyle.unicode, "Dé", "D é"),
    (FlagStyle.long, "AaB1", "Aa B1"),
    (FlagStyle.number, "1,65000", "1 65000"),
  )
  split = try style.split(run)
  expect split.join(" ") == flags and style.join(split) == run
}

test "a run that isn't in the style is refused" {
  expect each(FlagStyle.all).split("") is none
  expect FlagStyle.ascii.split("é") is none
  expect FlagStyle.long.split(each("AaB", "é")) is none
  expect FlagStyle.number.split(each("0", "65001", "1,", "A", "-1")) is none
}

test "a number is one flag with or without leading zeros" {
  expect FlagStyle.number.split("007") == FlagStyle.number.split("7")
}
