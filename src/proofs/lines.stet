part of lines

pub proof fn ascii_is_a_letter(text: [u8], at: Int) {
  require is_utf8(text), 0 <= at < text.size, text[at] < 128
  claim utf8_chars(text).has(Int(text[at]))

  utf8_chars_cut(text, at)
}

// Says whether the text would be read as one line, just as it is.
pub spec fn is_whole_line(text: [u8]) -> Bool {
  not looks_blank(text) and every byte in text { byte > ' ' }
}

// The file has to begin with ASCII, so that it has no byte order mark.
pub proof fn content_grows(file: [u8], line: [u8]) {
  require file.size == 0 or file[file.size - 1] == '\n'
  require is_whole_line(line), line.size > 0, (file + line)[0] < 128
  claim content_of(file + line + "\n") == content_of(file) + [line]

  prove line.trim() == line
}
