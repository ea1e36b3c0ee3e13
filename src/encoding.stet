// Spots the encodings in which a byte below 128 may be half of a character. Documents are never
// decoded, so such a byte would be taken for markup.

const escape = 0x1B

// Returns the offset of the last byte of ISO-2022-JP's first shift to a Japanese character set.
pub fn find_japanese_shift(bytes: [u8]) -> Size? {
  var at = 0
  while bytes[at..].find(escape) is some(offset) {
    at += offset + 1
    if bytes[at..] is ['$', 'B' | '@', ..] | ['(', 'I', ..] { return at + 1 }
  }

  none
}

// Whether a backslash could be the second byte of a character, as it is in Shift JIS, Big5 or GBK.
pub fn has_doubtful_backslash(bytes: [u8]) -> Bool {
  for at in 1..bytes.size {
    if bytes[at] == '\\' and bytes[at - 1] > 127 { return bytes.utf8() is none }
  }

  false
}
