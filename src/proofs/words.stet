part of words

pub proof fn joins_cleanly(first: [u8], second: [u8]) {
  require is_utf8(first), is_utf8(second)
  claim is_utf8(first + second)
  claim is_clean(first + second) == (is_clean(first) and is_clean(second))
}

// A replacement of one clean text by another neither brings in nor hides a character.
pub proof fn replaces_cleanly(text: [u8], part: Str, by: Str) {
  require is_utf8(text), is_clean(part), is_clean(by)
  claim is_clean(text.replace(part, by)) == is_clean(text)

  utf8_chars_replaced(text, part, by, code => not is_allowed(code))
}

pub proof fn printable_ascii_is_clean(text: [u8]) {
  require every byte in text { ' ' < byte < 127 }
  decreases text.size
  claim is_utf8(text) and is_clean(text)

  if text.size > 0 { printable_ascii_is_clean(text[1..]) }
}

pub proof fn has_no_ascii_space(text: [u8]) {
  require is_utf8(text), is_clean(text)
  claim every at, byte in text { byte > ' ' } by {
    if byte <= ' ' { lines.ascii_is_a_letter(text, at) }
  }
}

pub proof fn list_joins_cleanly(parts: [Text], separator: Str) {
  require is_clean(separator), every part in parts { is_clean(part) }
  decreases parts.size

  spec joined = parts.map(part => part.bytes).join(separator.bytes)
  claim is_utf8(joined) and is_clean(joined)

  if parts.size > 1 {
    first = parts[..parts.size - 1]
    list_joins_cleanly(first, separator)
  }
}
