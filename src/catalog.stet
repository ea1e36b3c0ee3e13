// The captures that a caller has listed, and the choice of the nearest one.
import ./timestamp { Timestamp }

pub type Catalog { timelines: Map<Text, Timeline> = Map() }

// The times of one address. They're sorted when they're first needed, since keeping them sorted
// would take quadratic time for a list that arrives newest first.
type Timeline { times: List<Timestamp> = [], is_sorted: Bool = true }
  claim if @is_sorted { @times.is_sorted() }

pub fn Catalog.new() -> Catalog {
  claim every address: Text, time: Timestamp { not result.has(address, time) }

  Catalog {}
}

// Whether `address` was captured at `time`.
pub spec fn Catalog.has(self, address: Str, time: Timestamp) -> Bool {
  @timelines.get(address) is some(timeline) and timeline.times.has(time)
}

pub spec fn Catalog.is_captured(self, address: Str) -> Bool {
  any time: Timestamp { @has(address, time) }
}

pub spec fn Catalog.has_same_captures(self, other: Catalog) -> Bool {
  every address: Text, time: Timestamp { @has(address, time) == other.has(address, time) }
}

pub fn Catalog.add(edit self, address: Str, time: Timestamp) {
  // This capture is added, and no other is added or lost.
  claim every other: Text, at: Timestamp {
    @has(other, at) == ((old self).has(other, at) or (other == address and at == time))
  }

  edit timeline = @timelines.get_or_insert(address, Timeline {})
  timeline.add(time)
}

// Whether `chosen` is nearer to `wanted` than `other` is, or as near and no later.
pub spec fn is_preferred(chosen: Int, other: Int, wanted: Int) -> Bool {
  distance = (chosen - wanted).abs()
  other_distance = (other - wanted).abs()
  distance < other_distance or (distance == other_distance and chosen <= other)
}

// Whether `time` is the capture of `address` that a document from `wanted` should link to.
pub spec fn Catalog.is_nearest(self, address: Str, time: Timestamp, wanted: Timestamp) -> Bool {
  @has(address, time) and every other: Timestamp {
    if @has(address, other) { is_preferred(time, other, wanted) }
  }
}

// Returns the time of the capture that's nearest to `wanted`, or none if there are no captures.
pub fn Catalog.nearest(edit self, address: Str, wanted: Timestamp) -> Timestamp? {
  claim if result is some(time) { @is_nearest(address, time, wanted) }
  claim if result is none {
    every time: Timestamp { not @has(address, time) }
  }

  claim @has_same_captures(old self)

  edit timeline = @timelines.get(address) else return none
  timeline.sort()
  nearest_of(timeline.times, wanted)
}

fn Timeline.add(edit self, time: Timestamp) {
  if @times.last() is some(last) and last > time { @is_sorted = false }
  @times.push(time)
}

fn Timeline.sort(edit self) {
  claim @is_sorted
  claim every time: Timestamp { @times.has(time) == (old @times).has(time) }

  if @is_sorted { return }
  @times.sort()
  @is_sorted = true
}

fn nearest_of(times: [Timestamp], wanted: Timestamp) -> Timestamp? {
  proved require times.is_sorted()
  claim (result is none) == times.is_empty()
  claim if result is some(time) {
    times.has(time) and every other in times { is_preferred(time, other, wanted) }
  }

  at = times.partition_point(time => time < wanted)
  earlier = times.get(at - 1) else return times.first()
  later = times.get(at) else return earlier
  if wanted - earlier <= later - wanted { earlier } else { later }
}
