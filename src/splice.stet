// Replaces parts of a document, and copies the rest.
import ./lazy_bytes { LazyBytes }

// Puts `text` in place of the bytes at `start..end`.
pub data Edit { start: Size, end: Size, text: LazyBytes }

// Whether the edits are in order, don't overlap, and fit in `size` bytes.
pub spec fn are_in_order(edits: [Edit], size: Int) -> Bool {
  (every change in edits { change.start <= change.end <= size })
    and every i in 1..edits.size { edits[i - 1].end <= edits[i].start }
}

// What `source` is after the edits, where each keeps what's before it and what's after it.
pub spec fn spliced(source: [u8], edits: [Edit]) -> [u8] {
  last = edits.last() else return source
  if not (last.start <= last.end <= source.size) { return source }
  spliced(source[..last.start], edits[..edits.size - 1]) + last.text.bytes() + source[last.end..]
}

// How far the edits move the byte at `at`.
spec fn shift(edits: [Edit], at: Int) -> Int {
  edits.sum(change => if change.end <= at {
    change.text.bytes().size - (change.end - change.start)
  } else {
    0
  })
}

spec fn is_edited(edits: [Edit], at: Int) -> Bool {
  any change in edits { change.start <= at < change.end }
}

pub fn apply(source: [u8], take edits: List<Edit>) -> LazyBytes {
  require edits.all(change => change.start <= change.end <= source.size)
  require every i in 1..edits.size { edits[i - 1].end <= edits[i].start }
  claim result.bytes() == spliced(source, old edits)

  // No byte outside an edit is lost or changed.
  claim every at in 0..source.size {
    is_edited(old edits, at) or result.bytes().get(at + shift(old edits, at)) == source[at]
  } by {
    keeps_other_bytes(source, old edits, at)
  }

  var output = LazyBytes(), end = source.size
  while edits.pop() is some(change) {
    invariant spliced(source[..end], edits) + output.bytes() == spliced(source, old edits)

    output.prepend_plain(source[change.end..end])
    end = change.start
    output.prepend(take change.text)
  }

  output.prepend_plain(source[..end])
  output
}

proof fn keeps_other_bytes(source: [u8], edits: [Edit], at: Int) {
  require are_in_order(edits, source.size), 0 <= at <= source.size
  claim if at == source.size { spliced(source, edits).size == at + shift(edits, at) }
  claim if at < source.size and not is_edited(edits, at) {
    spliced(source, edits).get(at + shift(edits, at)) == source[at]
  }

  if edits.last() is some(last) {
    keeps_other_bytes(source[..last.start], edits[..edits.size - 1], min(at, last.start))
  }
}

test "each edit replaces just its own bytes" {
  var output = List<u8>()
  var rest = apply("abcdef", [
    Edit { start: 0, end: 1, text: LazyBytes() },
    Edit { start: 2, end: 4, text: lazy_bytes.link("-", 0) },
  ])
  rest.read_into(edit output, 100)
  expect output == "b-ef"
}
