part of flags

proof fn first_letter_encodes(text: [u8]) {
  require is_utf8(text), text.size > 0
  claim utf8_whole(text, 0) and utf8_width(text[0]) <= text.size
  claim utf8_of(utf8_point(text, 0)) == text[..utf8_width(text[0])]
}

proof fn numbers_split_again(flags: [[u8]]) {
  require flags.size > 0, every flag in flags { FlagStyle.number.is_flag(flag) }
  decreases flags.size
  claim flags.join(",").parts(',') == flags
  claim flags.join(",").size > 0 and every byte in flags.join(",") { byte < 128 }

  last = flags[flags.size - 1]
  parts_one(last, ',')
  if flags.size > 1 {
    numbers_split_again(flags[..flags.size - 1])
    parts_join(flags[..flags.size - 1].join(","), ',', last)
  }
}

proof fn letters_split_again(style: FlagStyle, flags: [[u8]]) {
  require style is not :number, every flag in flags { style.is_flag(flag) }
  decreases flags.size
  claim style.flags_in(flags.join("")) == flags
  claim if flags.size == 0 { flags.join("").size == 0 } else { style.is_run(flags.join("")) }

  if flags.size > 0 { letters_split_again(style, flags[1..]) }
}

proof fn splits_again(style: FlagStyle, flags: [[u8]]) {
  require every flag in flags { style.is_flag(flag) }

  spec run = flags.join(if style is :number { "," } else { "" })
  claim style.flags_in(run) == flags and (flags.size == 0 or style.is_run(run))

  if style is not :number {
    letters_split_again(style, flags)
  } else {
    if flags.size > 0 { numbers_split_again(flags) }
  }
}
