// The four ways in which a rules file can spell its flags.

part proofs/flags

// A flag as the dictionary spells it. A number has no leading zeros.
pub type Flag = Text

pub table FlagStyle | description: Str {
  ascii             | "one ASCII character"
  unicode           | "one character"
  long              | "two ASCII characters"
  number            | "a number from 1 to 65000"
}

const max_number = 65_000  // This is Hunspell's limit.

// Reads the value of a FLAG line. A file without one has ASCII flags.
pub table style_named(name: Str) -> FlagStyle? {
  "UTF-8" => :unicode
  "long"  => :long
  "num"   => :number
  else    => none
}

// The flags that a run stands for.
pub spec fn FlagStyle.flags_in(self, run: [u8]) -> List<[u8]> {
  decreases run.size

  if run.size == 0 { return [] }
  if self is :number {
    return run.parts(',').map(part => signed_decimal(value_of_digits(part, 10)))
  }

  size =
    min(run.size, if self is :long { 2 } else if self is :ascii { 1 } else { utf8_width(run[0]) })
  [run[..size]] + @flags_in(run[size..])
}

spec fn is_flag_number(digits: [u8]) -> Bool {
  (every digit in digits { '0' <= digit <= '9' }) and 1 <= value_of_digits(digits, 10) <= 65_000
}

// Says whether the text is one or more flags in this style.
pub spec fn FlagStyle.is_run(self, run: [u8]) -> Bool {
  is_ascii = every byte in run { byte < 128 }
  run.size > 0 and match self {
    :ascii => is_ascii
    :unicode => true
    :long => is_ascii and run.size % 2 == 0
    :number => is_ascii and every part in run.parts(',') { is_flag_number(part) }
  }
}

// Says whether the text is one flag, as the program spells it.
pub spec fn FlagStyle.is_flag(self, flag: [u8]) -> Bool {
  match self {
    :ascii => flag.size == 1 and flag[0] < 128
    :unicode => flag.size > 0 and flag.size == utf8_width(flag[0])
    :long => flag.size == 2 and flag[0] < 128 and flag[1] < 128
    :number => is_flag_number(flag) and flag == signed_decimal(value_of_digits(flag, 10))
  }
}

// Splits a run of flags, such as the `DGS` of `lock/DGS`. Returns none if it's not in this style.
pub fn FlagStyle.split(self, run: Str) -> List<Flag>? {
  claim (result is not none) == @is_run(run)
  claim if result is some(found) { found.map(flag => flag.bytes) == @flags_in(run) }
  claim if result is some(found) {
    every flag in found { @is_flag(flag) }
  }

  if run.is_empty() or (self is not :unicode and not run.bytes.is_ascii()) { return none }

  var flags = List<Flag>()
  spec var unread = run.bytes
  match self {
    :ascii | :unicode => for letter in run.chars {
      invariant unread == _rest and (self is :unicode or every byte in unread { byte < 128 })
      invariant flags.map(flag => flag.bytes) + @flags_in(unread) == @flags_in(run)

      // The letter is written as the bytes that it was read from.
      proof first_letter_encodes(unread)
      spec size = utf8_width(unread[0])
      flags.push("{letter}")
      spec unread = unread[size..]
    }
    :long => for at in 0..run.size by 2 {
      // The flags so far and those of the unread text make up the run's.
      invariant flags.map(flag => flag.bytes) + @flags_in(run.bytes[at..]) == @flags_in(run)

      flags.push(try run.slice(at, at + 2))
    }
    :number => for digits in run.split(',') {
      // The same holds here, for the unread numbers.
      invariant flags.map(flag => flag.bytes)
          + _rest.remaining().map(part => signed_decimal(value_of_digits(part, 10)))
        == @flags_in(run)

      number = try digits.to_u64()
      if number < 1 or number > max_number { return none }
      flags.push("{number}")
    }
  }

  flags
}

pub fn FlagStyle.join(self, flags: [Flag]) -> Text {
  claim if every flag in flags { @is_flag(flag) } {
    @flags_in(result) == flags.map(flag => flag.bytes) and (flags.size == 0 or @is_run(result))
  } by {
    splits_again(self, flags.map(flag => flag.bytes))
  }

  flags.join(if self is :number { "," } else { "" })
}

test "each style splits a run of flags, and joins it again" {
  (style, run, flags) = each(
    (FlagStyle.ascii, "D1!", "D 1 !"),
    (FlagStyle.unicode, "Dé", "D é"),
    (FlagStyle.long, "AaB1", "Aa B1"),
    (FlagStyle.number, "1,65000", "1 65000"),
  )
  split = try style.split(run)
  expect split.join(" ") == flags and style.join(split) == run
}

test "a run that isn't in the style is refused" {
  expect each(FlagStyle.all).split("") is none
  expect FlagStyle.ascii.split("é") is none
  expect FlagStyle.long.split(each("AaB", "é")) is none
  expect FlagStyle.number.split(each("0", "65001", "1,", "A", "-1")) is none
}

test "a number is one flag with or without leading zeros" {
  expect FlagStyle.number.split("007") == FlagStyle.number.split("7")
}
