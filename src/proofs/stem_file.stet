part of stem_file

// Says whether `at` is the first slash that has no backslash before it, or else the end.
spec fn ends_stem(rest: [u8], at: Int) -> Bool {
  0 <= at <= rest.size
    and (at == rest.size or (rest[at] == '/' and (at == 0 or rest[at - 1] != '\\')))
    and every i in 0..at { rest[i] != '/' or (i > 0 and rest[i - 1] == '\\') }
}

proof fn unescapes_first(text: [u8]) {
  require text.size > 0
  claim text.replace("\\/", "/")
    == if text.starts_with("\\/") {
      ['/'] + text[2..].replace("\\/", "/")
    } else {
      [text[0]] + text[1..].replace("\\/", "/")
    }
}

// Finding the slash and then unescaping is the same as reading a byte at a time.
proof fn cuts_at(rest: [u8], at: Int) {
  require ends_stem(rest, at)
  decreases rest.size
  claim stem_in(rest) == rest[..at].replace("\\/", "/")
  claim run_in(rest) == rest[min(at + 1, rest.size)..]

  if at > 0 {
    unescapes_first(rest[..at])
    if rest.starts_with("\\/") { cuts_at(rest[2..], at - 2) } else { cuts_at(rest[1..], at - 1) }
  }
}
