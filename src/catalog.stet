// The captures that a caller has listed, and the choice of the nearest one.
import sorted { SortedMap }
import ./address { is_inert }
import ./sameness { Sameness }
import ./timestamp { Timestamp }

pub type Catalog {
  pub readonly sameness: Sameness,
  timelines: Map<Text, Timeline> = Map(),

  // For each key and instant, the first address in byte order that was captured then. It's empty
  // if there are no steps. It has that address's position in `timelines`, since a copy of each, or
  // a timeline for each key, would leave a full connection too little memory for its documents.
  first_addresses: SortedMap<(List<u8>, Timestamp), Size> = SortedMap.new(),
}
  claim every address, _ in @timelines { is_inert(address) }
  claim @first_addresses.is_valid()

  // Each entry is of a real capture.
  claim every entry in @first_addresses.entries() {
    entry.value < @timelines.size
      and @has(@timelines.key_at(entry.value), entry.key.1)
      and @sameness.key_of(@timelines.key_at(entry.value)) == entry.key.0
  }

  // Each capture has an entry, whose address is no later in byte order.
  claim every address: Text, time: Timestamp {
    if @sameness.has_steps and @has(address, time) {
      any entry in @first_addresses.entries() {
        entry.key.0 == @sameness.key_of(address)
          and entry.key.1 == time
          and entry.value < @timelines.size
          and @timelines.key_at(entry.value) <= address
      }
    }
  }

pub data Capture { address: Text, time: Timestamp }

// The times of one address, in two runs that are each sorted by themselves: the older ones, and the
// recent ones from `recent_start` on. Keeping one sorted list would take quadratic time for
// captures that arrive newest first, and so would sorting it for each page that comes between them.
// The recent run is only sorted when it's needed.
type Timeline { times: List<Timestamp> = [], recent_start: Size = 0, is_recent_sorted: Bool = true }
  claim @recent_start <= @times.size and @times[..@recent_start].is_sorted()
  claim if @is_recent_sorted { @times[@recent_start..].is_sorted() }

pub fn Catalog.new(take sameness: Sameness = Sameness.new()) -> Catalog {
  claim every address: Text, time: Timestamp { not result.has(address, time) }
  claim identical(result.sameness, old sameness)

  Catalog { sameness }
}

// Whether `address` was captured at `time`.
pub spec fn Catalog.has(self, address: Str, time: Timestamp) -> Bool {
  @timelines.get(address) is some(timeline) and timeline.times.has(time)
}

pub spec fn Catalog.has_same_captures(self, other: Catalog) -> Bool {
  identical(@sameness, other.sameness)
    and every address: Text, time: Timestamp { @has(address, time) == other.has(address, time) }
}

pub fn Catalog.add(edit self, address: Str, time: Timestamp) {
  proved require is_inert(address)
  claim identical(@sameness, old @sameness)

  // This capture is added, and no other is added or lost.
  claim every other: Text, at: Timestamp {
    @has(other, at) == ((old self).has(other, at) or (other == address and at == time))
  }

  position = @timelines.position_or_insert(address, Timeline {})
  @timelines.value_at(position).add(time)
  if not @sameness.has_steps { return }

  instant = (@sameness.key(address), time)
  if @first_addresses.get(instant) is some(first) and @timelines.key_at(first) <= address { return }
  _ = @first_addresses.put(instant, position)
}

// Whether `chosen` is nearer to `wanted` than `other` is, or as near and no later.
pub spec fn is_preferred(chosen: Int, other: Int, wanted: Int) -> Bool {
  distance = (chosen - wanted).abs()
  other_distance = (other - wanted).abs()
  distance < other_distance or (distance == other_distance and chosen <= other)
}

// Whether a reference to `own` should go to this capture, and not to one of `other` at `time`.
pub spec fn Capture.is_preferred_to(self, other: Str, time: Int, own: Str, wanted: Int) -> Bool {
  is_preferred(@time, time, wanted)
    and if time == @time and @address != own { other != own and @address <= other }
}

// Whether `time` is the capture of `address` that a document from `wanted` should link to.
pub spec fn Catalog.is_nearest(self, address: Str, time: Timestamp, wanted: Timestamp) -> Bool {
  @has(address, time) and every other: Timestamp {
    if @has(address, other) { is_preferred(time, other, wanted) }
  }
}

// Returns the time of the capture that's nearest to `wanted`, or none if there are no captures.
pub fn Catalog.nearest(edit self, address: Str, wanted: Timestamp) -> Timestamp? {
  claim if result is some(time) { @is_nearest(address, time, wanted) }
  claim if result is none {
    every time: Timestamp { not @has(address, time) }
  }

  claim @has_same_captures(old self)

  edit timeline = @timelines.get(address) else return none
  timeline.sort_recent()
  timeline.nearest(wanted)
}

// Returns the capture that's nearest to `wanted`, among those of every address with `key`, which is
// the key of `address`. At one instant, `address` itself wins, and then the first in byte order.
pub fn Catalog.nearest_same(
  edit self,
  address: Str,
  take key: List<u8>,
  wanted: Timestamp,
) -> Capture? {
  proved require @sameness.has_steps and key == @sameness.key_of(address)
  claim if result is some(chosen) {
    @has(chosen.address, chosen.time)
      and @sameness.key_of(chosen.address) == old key
      and is_inert(chosen.address)
  }

  claim every other: Text, time: Timestamp {
    if @has(other, time) and @sameness.key_of(other) == old key {
      result is some(chosen) and chosen.is_preferred_to(other, time, address, wanted)
    }
  }

  claim @has_same_captures(old self)

  (time, first) = try @nearest_instant((key, wanted))
  is_own = @nearest(address, wanted) == time
  Capture { address: if is_own { address } else { @timelines.key_at(first) }, time }
}

// Returns the nearest time that a key was captured at, and the position of its first address then.
fn Catalog.nearest_instant(self, wanted: (List<u8>, Timestamp)) -> (Timestamp, Size)? {
  claim if result is some((time, first)) {
    any entry in @first_addresses.entries() {
      entry.key.0 == wanted.0 and entry.key.1 == time and entry.value == first
    }
  }

  claim every entry in @first_addresses.entries() {
    if entry.key.0 == wanted.0 {
      result is some((time, first))
        and is_preferred(time, entry.key.1, wanted.1)
        and if time == entry.key.1 { first == entry.value }
    }
  }

  var before = @first_addresses.iter().at_most(wanted).descending()
  var after = @first_addresses.iter().at_least(wanted)
  var best: (Timestamp, Size)? = none
  if before.next() is some(earlier) and earlier.key.0 == wanted.0 {
    best = (earlier.key.1, earlier.value)
  }

  if after.next() is some(later) and later.key.0 == wanted.0 {
    if best is some((time, _)) and nearer_of(time, later.key.1, wanted.1) == time { return best }
    best = (later.key.1, later.value)
  }

  best
}

fn Timeline.add(edit self, time: Timestamp) {
  if @times.last() is some(last) and last > time { @is_recent_sorted = false }
  @times.push(time)
}

// Sorts the recent run, or merges it into the older one if it has grown long.
fn Timeline.sort_recent(edit self) {
  claim @is_recent_sorted
  claim every time: Timestamp { @times.has(time) == (old @times).has(time) }

  if @is_recent_sorted { return }

  // At this size, sorting the recent ones for each capture costs about as much as merging them.
  if @times.size - @recent_start > @times.size.isqrt() {
    @times.sort()
    @recent_start = @times.size
  } else {
    @times[@recent_start..].sort()
  }

  @is_recent_sorted = true
}

fn Timeline.nearest(self, wanted: Timestamp) -> Timestamp? {
  proved require @is_recent_sorted
  claim (result is none) == @times.is_empty()
  claim if result is some(time) {
    @times.has(time) and every other in @times { is_preferred(time, other, wanted) }
  }

  recent = nearest_of(@times[@recent_start..], wanted)
  older = nearest_of(@times[..@recent_start], wanted) else return recent
  other = recent else return older
  nearer_of(min(older, other), max(older, other), wanted)
}

fn nearest_of(times: [Timestamp], wanted: Timestamp) -> Timestamp? {
  proved require times.is_sorted()
  claim (result is none) == times.is_empty()
  claim if result is some(time) {
    times.has(time) and every other in times { is_preferred(time, other, wanted) }
  }

  at = times.partition_point(time => time < wanted)
  earlier = times.get(at - 1) else return times.first()
  later = times.get(at) else return earlier
  nearer_of(earlier, later, wanted)
}

// A tie goes to the earlier one.
fn nearer_of(earlier: Timestamp, later: Timestamp, wanted: Timestamp) -> Timestamp {
  if wanted - earlier <= later - wanted { earlier } else { later }
}
