part of lines

pub proof fn ascii_is_a_letter(text: [u8], at: Int) {
  require is_utf8(text), 0 <= at < text.size, text[at] < 128
  claim utf8_chars(text).has(Int(text[at]))

  utf8_chars_cut(text, at)
  prove utf8_chars(text[at..])[0] == text[at]
}

// Says whether the text would be read as one line, just as it is.
pub spec fn is_whole_line(text: [u8]) -> Bool {
  not looks_blank(text) and every byte in text { byte > ' ' }
}

proof fn line_list_grows(file: [u8], line: [u8]) {
  require file.size == 0 or file[file.size - 1] == '\n'
  require every byte in line { byte > ' ' }
  decreases file.size
  claim (file + line + "\n").line_list() == file.line_list() + [line]

  whole = file + line + "\n"
  if file.size == 0 {
    prove whole.find_or_end('\n') == line.size
  } else {
    end = file.find_or_end('\n')
    prove end < file.size and whole.find_or_end('\n') == end
    line_list_grows(file[end + 1..], line)
    prove whole[end + 1..] == file[end + 1..] + line + "\n"
  }
}

// The file has to begin with ASCII, so that it has no byte order mark.
pub proof fn content_grows(file: [u8], line: [u8]) {
  require file.size == 0 or file[file.size - 1] == '\n'
  require is_whole_line(line), line.size > 0, (file + line)[0] < 128
  claim content_of(file + line + "\n") == content_of(file) + [line]

  line_list_grows(file, line)
  prove line.trim() == line
  prove not file.starts_with("\u{feff}") and not (file + line + "\n").starts_with("\u{feff}")
}
