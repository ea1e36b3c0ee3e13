// The part of a document that has arrived, but hasn't been passed on. This decides when to scan it,
// and limits how long an unfinished token may grow.
import ./document { Refusal }

pub type Backlog {
  max_token_size: Size,
  buffer: List<u8> = [],      // the latest input
  passed_size: Size = 0,      // how much of that has been passed on
  unfinished_size: Size = 0,  // how much of the rest is known to be one token
}
  claim @passed_size <= @buffer.size

// An unfinished token up to this size is scanned again whenever more arrives, so that an ordinary
// tag flows back as soon as it ends. Any size would do that's small enough to scan for each byte.
const max_eager_size = 256

pub fn Backlog.new(max_token_size: Size) -> Backlog { Backlog { max_token_size } }

pub fn Backlog.bytes(self) -> [u8] { @buffer[@passed_size..] }

pub fn Backlog.add(edit self, bytes: [u8]) {
  @buffer.remove_range(0, @passed_size)
  @passed_size = 0
  @buffer.extend(bytes)
}

pub fn Backlog.has_unscanned(self) -> Bool { @bytes().size > @unfinished_size }

// A long token is only scanned again once it has doubled, or small chunks would take quadratic
// time.
pub fn Backlog.is_worth_scanning(self) -> Bool {
  size = @bytes().size
  @has_unscanned()
    and (size > @max_token_size
      or @unfinished_size <= max_eager_size
      or size >= 2 * @unfinished_size)
}

// A scan never sees more than one byte past the limit. Otherwise a token that's too large would get
// through whenever a chunk happened to hold its end.
pub fn Backlog.to_scan(self) -> [u8] { @bytes().first_items(@max_token_size + 1) }

// Drops the `settled` bytes that a scan has finished with. If it `ran_out` of whole tokens, the
// rest of what it saw is an unfinished one.
pub fn Backlog.settle(edit self, settled: Size, ran_out: Bool) {
  proved require settled <= @bytes().size

  @unfinished_size = if ran_out { @to_scan().size - settled } else { 0 }
  @passed_size += settled
  if @unfinished_size > @max_token_size { fail Refusal.token_too_large }
}
