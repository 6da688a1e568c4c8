// What the three line-based formats share: their encoding, and how a mistake is reported.

part proofs/lines

// A mistake in a file. The caller knows the file's name.
pub data Mistake { line_number: Int, message: Text }

// `text` has no spaces or tabs around it, and isn't empty.
pub data Line { number: Int, text: Str }

pub fn Line.mistake(self, message: Str) -> Mistake { Mistake { line_number: @number, message } }

pub fn Line.is_number(self) -> Bool { @text.bytes.all(byte => byte.is_digit()) }

pub spec fn looks_blank(text: [u8]) -> Bool {
  every code in utf8_chars(text) { is_blank_char(code) }
}

spec fn lines_in(file: [u8]) -> List<List<u8>> {
  body = if file.starts_with("\u{feff}") { file[3..] } else { file }
  body.line_list()
}

// What a file says: its lines that aren't blank, without their padding.
pub spec fn content_of(file: [u8]) -> List<[u8]> {
  lines_in(file).filter(line => not looks_blank(line)).map(line => line.trim())
}

// The line that has this number, counting from 1, without its padding.
pub spec fn line_at(file: [u8], number: Int) -> [u8] {
  if 1 <= number <= lines_in(file).size { lines_in(file)[number - 1].trim() } else { [] }
}

// Returns the lines that aren't blank. They end with LF or CR LF, and a byte order mark is dropped.
pub fn read(file: [u8]) -> List<Line> {
  claim succeeds == is_utf8(file)
  claim if succeeds { result.map(line => line.text.bytes) == content_of(file) }
  claim if succeeds {
    every line in result {
      line.text.size > 0 and line.text == line_at(file, line.number)
    }
  }

  text = file.utf8() else {
    index = file.split('\n').list().find_where(line => line.utf8() is none)
      else panic("text that isn't UTF-8 has a line that isn't")
    fail Mistake { line_number: index + 1, message: "this line isn't UTF-8" }
  }

  all = text.lines()
  prove all.map(line => line.bytes) == lines_in(file)
  var lines = List<Line>()
  for index, line in all {
    invariant lines.map(kept => kept.text.bytes)
      == lines_in(file)[..index].filter(kept => not looks_blank(kept)).map(kept => kept.trim())

    if not line.is_blank() { lines.push(Line { number: index + 1, text: line.trim() }) }
  }

  lines
}

test "lines keep their numbers, and lose their endings and padding" {
  expect read("\u{feff}a\r\n\n \t\n  b c\t".bytes)
    == [Line { number: 1, text: "a" }, Line { number: 4, text: "b c" }]
}

test "a line that isn't UTF-8 is named" {
  expect read(['a', '\n', 0xe9, '\n']) fails Mistake { line_number: 2, .. }
}
