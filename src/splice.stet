// Replaces parts of a document, and copies the rest.

// Puts `text` in place of the bytes at `start..end`.
pub data Edit { start: Size, end: Size, text: List<u8> }

// Whether the edits are in order, don't overlap, and fit in `size` bytes.
pub spec fn are_in_order(edits: [Edit], size: Int) -> Bool {
  (every change in edits { change.start <= change.end <= size })
    and every i in 1..edits.size { edits[i - 1].end <= edits[i].start }
}

// What `source` is after the edits, where each keeps what's before it and what's after it.
pub spec fn spliced(source: [u8], edits: [Edit]) -> [u8] {
  last = edits.last() else return source
  if not (last.start <= last.end <= source.size) { return source }
  spliced(source[..last.start], edits[..edits.size - 1]) + last.text + source[last.end..]
}

// How far the edits move the byte at `at`.
spec fn shift(edits: [Edit], at: Int) -> Int {
  edits.sum(change => if change.end <= at {
    change.text.size - (change.end - change.start)
  } else {
    0
  })
}

spec fn is_edited(edits: [Edit], at: Int) -> Bool {
  any change in edits { change.start <= at < change.end }
}

pub fn apply(source: [u8], edits: [Edit]) -> List<u8> {
  require edits.all(change => change.start <= change.end <= source.size)
  require every i in 1..edits.size { edits[i - 1].end <= edits[i].start }
  claim result == spliced(source, edits)

  // No byte outside an edit is lost or changed.
  claim every at in 0..source.size {
    is_edited(edits, at) or result.get(at + shift(edits, at)) == source[at]
  } by {
    keeps_other_bytes(source, edits, at)
  }

  var output = List<u8>(), copied = 0
  for index, change in edits {
    invariant copied == if index == 0 { 0 } else { edits[index - 1].end }
    invariant output == spliced(source[..copied], edits[..index])

    output.extend(source[copied..change.start])
    output.extend(change.text)
    copied = change.end
  }

  output.extend(source[copied..])
  output
}

proof fn keeps_other_bytes(source: [u8], edits: [Edit], at: Int) {
  require are_in_order(edits, source.size), 0 <= at <= source.size
  claim if at == source.size { spliced(source, edits).size == at + shift(edits, at) }
  claim if at < source.size and not is_edited(edits, at) {
    spliced(source, edits).get(at + shift(edits, at)) == source[at]
  }

  if edits.last() is some(last) {
    keeps_other_bytes(source[..last.start], edits[..edits.size - 1], min(at, last.start))
  }
}

expect apply("abcdef", [
  Edit { start: 0, end: 1, text: [] },
  Edit { start: 2, end: 4, text: ['-'] },
]) == "b-ef"
