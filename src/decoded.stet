// A part of a document with its escapes undone. It remembers where each byte came from, so that a
// reference in it can be replaced without touching the escapes around it.

pub type Decoded {
  pub readonly bytes: List<u8>,
  runs: List<Run>,  // one at the start, and one after each escape
  // For each byte, where the source has it, or where the escape that stands for it begins.
  pub readonly origins: ProofOnly<List<Int>>,
}
  claim @origins.size == @bytes.size and @origins.is_sorted()
  claim are_runs_of(@runs, @origins, @bytes.size)
  claim every run in @runs {
    every at in 0..run.at { @origins[at] < run.source_at }
  }
  claim @runs.last() is some(run) and run.at + run.size == @bytes.size

// `size` bytes that are the same as the source's. An escape comes next, unless it's the last run.
type Run { at: Size, source_at: Size, size: Size }

// Whether the runs, and the escapes after them, give the origins of the first `size` bytes.
spec fn are_runs_of(runs: [Run], origins: [Int], size: Int) -> Bool {
  (if runs.is_empty() { size == 0 } else { runs[0].at == 0 })
    and (every j in 0..runs.size {
      runs[j].at <= size and every i in 0..j { runs[i].at <= runs[j].at }
    })
    and every index, run in runs {
      every at in run.at..(runs.get(index + 1)?.at else size) {
        origins.get(at) == run.source_at + min(at - run.at, run.size)
      }
    }
}

// What an escape stands for, and where it ends.
pub data Escape { text: Text, end: Size }

// Decodes `source[start..end]`. Each `introducer` is offered to `read_escape`, with its offset.
pub fn decode(
  source: [u8],
  start: Size,
  end: Size,
  introducer: u8,
  read_escape: fn([u8], Size) -> Escape?,
) -> Decoded {
  // Each byte is at its origin in the source, or else an escape that stands for it is.
  claim every at, origin in result.origins {
    start <= origin < end <= source.size
      and (source[origin] == result.bytes[at]
        or (source[origin] == introducer
          and read_escape(source[..end], origin) is some(escape)
          and escape.text.bytes.has(result.bytes[at])))
  }

  var bytes = List<u8>(), runs = List<Run>(), run = Run { at: 0, source_at: start, size: 0 }
  var origins: ProofOnly<List<Int>> = proof_only([])
  loop {
    invariant origins.size == bytes.size and origins.is_sorted()
    invariant run.at + run.size == bytes.size and start <= run.source_at
    invariant are_runs_of(runs, origins, run.at)
    invariant every each in runs + [run] {
      every index in 0..each.at { origins[index] < each.source_at }
    }

    invariant every index in run.at..bytes.size { origins[index] == run.source_at + index - run.at }
    invariant every origin in origins { origin < run.source_at + run.size }
    invariant every index, origin in origins {
      start <= origin < end <= source.size
        and (source[origin] == bytes[index]
          or (source[origin] == introducer
            and read_escape(source[..end], origin) is some(escape)
            and escape.text.bytes.has(bytes[index])))
    }

    plain = source[run.source_at + run.size..end].cut(introducer).0
    bytes.extend(plain)
    origins = proof_only(
      origins + range_list(run.source_at + run.size, run.source_at + run.size + plain.size)
    )
    run.size += plain.size
    at = run.source_at + run.size
    if at == end { break }

    if read_escape(source[..end], at) is some(escape) {
      if escape.end <= at { panic("an escape is empty") }
      runs.push(run)
      bytes.extend(escape.text)
      origins = proof_only(origins + escape.text.bytes.map(_ => at))
      run = Run { at: bytes.size, source_at: escape.end, size: 0 }
    } else {
      bytes.push(introducer)
      origins = proof_only(origins + [at])
      run.size += 1
    }
  }

  runs.push(run)
  Decoded { bytes, runs, origins }
}

// Returns the part of the source that `bytes[start..end]` was decoded from. An escape can stand
// for several bytes, and one that's only partly in that range is left out.
pub fn Decoded.source_range(self, start: Size, end: Size) -> (Size, Size) {
  // The earlier bytes are all written before it.
  claim every at in 0..min(start, @bytes.size) { @origins[at] < result.0 }

  // It ends just where the next byte is written, so all the later bytes are written after it.
  claim if end < @bytes.size { result.1 == @origins[end] }
  claim every at in end..@bytes.size { result.1 <= @origins[at] }

  (first, last) = (@run_at(start), @runs[@run_at(end)])
  skipped = start - @runs[first].at
  source_start = if skipped <= @runs[first].size {
    @runs[first].source_at + skipped
  } else {
    @runs[first + 1].source_at
  }

  (source_start, last.source_at + min(end - last.at, last.size))
}

// Whether the byte at `at` comes just after an escape.
pub fn Decoded.follows_escape(self, at: Size) -> Bool { at > 0 and @runs[@run_at(at)].at == at }

// Returns the index of the run that has the byte at `at`, or whose escape does.
fn Decoded.run_at(self, at: Size) -> Size { @runs.partition_point(run => run.at <= at) - 1 }
