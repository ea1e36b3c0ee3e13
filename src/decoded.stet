// A part of a document with its escapes undone. It remembers where each byte came from, so that a
// reference in it can be replaced without touching the escapes around it.

pub type Decoded {
  pub readonly bytes: List<u8> = [],
  marks: List<Mark>,  // one at the start, and one after each escape
}

// From here to the next escape, the bytes are the same as the source's.
type Mark { at: Size, source_at: Size }

// What an escape stands for, and where it ends.
pub data Escape { text: Text, end: Size }

// Decodes `source[start..end]`. Each `introducer` is offered to `read_escape`, with its offset.
pub fn decode(
  source: [u8],
  start: Size,
  end: Size,
  introducer: u8,
  read_escape: fn([u8], Size) -> Escape?,
) -> Decoded {
  var decoded = Decoded { marks: [Mark { at: 0, source_at: start }] }, at = start
  loop {
    plain = source[at..end].cut(introducer).0
    decoded.bytes.extend(plain)
    at += plain.size
    if at == end { return decoded }

    if read_escape(source[..end], at) is some(escape) {
      decoded.bytes.extend(escape.text)
      at = escape.end
      decoded.marks.push(Mark { at: decoded.bytes.size, source_at: at })
    } else {
      decoded.bytes.push(introducer)
      at += 1
    }
  }
}

// Returns the offset in the source of the decoded byte at `at`, or of the end.
pub fn Decoded.source_offset(self, at: Size) -> Size {
  mark = @marks[@marks.partition_point(each => each.at <= at) - 1]
  mark.source_at + (at - mark.at)
}
