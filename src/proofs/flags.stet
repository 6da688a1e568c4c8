part of flags

proof fn first_letter_encodes(text: [u8]) {
  require is_utf8(text), text.size > 0
  claim utf8_whole(text, 0) and utf8_width(text[0]) <= text.size
  claim utf8_of(utf8_point(text, 0)) == text[..utf8_width(text[0])]

  utf8_rest(text)
}

proof fn number_is_flag(number: Int) {
  require 1 <= number <= 65_000
  claim FlagStyle.number.is_flag(signed_decimal(number))

  int_reads_back(number, 0)
}
