// Spots the encodings in which a byte below 128 may be half of a character. Documents are never
// decoded, so such a byte would be taken for markup.
import ./document { Refusal }

const escape = 0x1B

// Watches the encoding of a document that arrives in pieces.
pub type Watcher { last_bytes: List<u8> = [] }  // It takes two to spot UTF-16, or to begin a shift.

// Why a document is refused, and the offset of the byte that shows it.
pub data Fault { refusal: Refusal, at: Size }

pub fn Watcher.new() -> Watcher { Watcher {} }

pub fn Watcher.has_judged_start(self) -> Bool { @last_bytes.size == 2 }

// Takes the next bytes of the document, and returns the first fault in them.
pub fn Watcher.find_fault(edit self, bytes: [u8]) -> Fault? {
  recent = concat([@last_bytes, bytes])
  if not @has_judged_start() and is_utf_16(recent) { return Fault { refusal: :utf_16, at: 0 } }

  @last_bytes = copy recent.last_items(2)
  shift = try find_japanese_shift(recent)
  Fault { refusal: :iso_2022_jp, at: shift - (recent.size - bytes.size) }
}

// Refuses a whole document that has an encoding of its own, as one in a data: URL does.
pub fn check_document(bytes: [u8]) {
  if is_utf_16(bytes) { fail Refusal.utf_16 }
  check_shifts(bytes)
}

// A srcdoc is in the encoding of the page around it, so it can't be UTF-16. But its character
// references may have hidden a shift.
pub fn check_shifts(bytes: [u8]) {
  if find_japanese_shift(bytes) is not none { fail Refusal.iso_2022_jp }
}

// Looks for a byte order mark, or for a first character that's ASCII in two bytes.
fn is_utf_16(start: [u8]) -> Bool {
  start is [0xFF, 0xFE, ..] | [0xFE, 0xFF, ..] | [0, 1..=0x7F, ..] | [1..=0x7F, 0, ..]
}

// Returns the offset of the last byte of ISO-2022-JP's first shift to a Japanese character set.
fn find_japanese_shift(bytes: [u8]) -> Size? {
  var at = 0
  while bytes[at..].find(escape) is some(offset) {
    at += offset + 1
    if bytes[at..] is ['$', 'B' | '@', ..] | ['(', 'I', ..] { return at + 1 }
  }

  none
}

// Whether a backslash could be the second byte of a character, as it is in Shift JIS, Big5 or GBK.
pub fn has_doubtful_backslash(bytes: [u8]) -> Bool {
  for at in 1..bytes.size {
    if bytes[at] == '\\' and bytes[at - 1] > 127 { return bytes.utf8() is none }
  }

  false
}
