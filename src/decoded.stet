// A part of a document with its escapes undone. It remembers where each byte came from, so that a
// reference in it can be replaced without touching the escapes around it.

pub type Decoded {
  pub readonly bytes: List<u8>,
  runs: List<Run>,  // one at the start, and one after each escape
}

// `size` bytes that are the same as the source's. An escape comes next, unless it's the last run.
type Run { at: Size, source_at: Size, size: Size }

// What an escape stands for, and where it ends.
pub data Escape { text: Text, end: Size }

// Decodes `source[start..end]`. Each `introducer` is offered to `read_escape`, with its offset.
pub fn decode(
  source: [u8],
  start: Size,
  end: Size,
  introducer: u8,
  read_escape: fn([u8], Size) -> Escape?,
) -> Decoded {
  var bytes = List<u8>(), runs = List<Run>(), run = Run { at: 0, source_at: start, size: 0 }
  loop {
    plain = source[run.source_at + run.size..end].cut(introducer).0
    bytes.extend(plain)
    run.size += plain.size
    at = run.source_at + run.size
    if at == end { break }

    if read_escape(source[..end], at) is some(escape) {
      runs.push(run)
      bytes.extend(escape.text)
      run = Run { at: bytes.size, source_at: escape.end, size: 0 }
    } else {
      bytes.push(introducer)
      run.size += 1
    }
  }

  runs.push(run)
  Decoded { bytes, runs }
}

// Returns the part of the source that `bytes[start..end]` was decoded from. An escape can stand
// for several bytes, and one that's only partly in that range is left out.
pub fn Decoded.source_range(self, start: Size, end: Size) -> (Size, Size) {
  (first, last) = (@run_at(start), @runs[@run_at(end)])
  skipped = start - @runs[first].at
  source_start = if skipped <= @runs[first].size {
    @runs[first].source_at + skipped
  } else {
    @runs[first + 1].source_at
  }

  (source_start, last.source_at + min(end - last.at, last.size))
}

// Returns the index of the run that has the byte at `at`, or whose escape does.
fn Decoded.run_at(self, at: Size) -> Size { @runs.partition_point(run => run.at <= at) - 1 }
