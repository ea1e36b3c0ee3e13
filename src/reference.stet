// A place in a document that names something on the web.
import tasks
import ./address { Address, Form }
import ./data_url { DataUrl }
import ./decoded { Decoded }
import ./document { Refusal }
import ./encoding
import ./lazy_bytes { LazyBytes }

// A reader chooses to follow a `link`. A browser loads an `image_or_style` by itself, and so it
// does an `embed`, which is anything else, such as a script, a frame or a video. A `pinned_embed`
// is one that can't safely be pointed at a live host. A `base` is what the other references in a
// page are resolved against.
pub type Role = link | image_or_style | embed | pinned_embed | base

pub fn Role.is_loaded(self) -> Bool { self is :image_or_style | :embed | :pinned_embed }

pub type Target = web(Address, Form) | invalid

// What a reference holds: the address of something, or a whole document.
pub type Subject = place(Target) | document(DataUrl)

// `start..end` is the address as it's written. It leaves out the fragment, which is how a
// rewritten reference keeps it. `html_depth` is how many times a browser decodes the character
// references there, and `open_escapes` is how many of those times one that has no semicolon comes
// just before it.
pub data Reference {
  start: Size,
  end: Size,
  role: Role,
  subject: Subject,
  html_depth: Size = 0,
  open_escapes: Size = 0,
  may_end_comment: Bool = false,  // It's in a comment, and a `>` comes next.
  has_fragment: ProofOnly<Bool>,
}

// Whether each reference that has a fragment ends at its `#` in `source`, or at an escape.
pub spec fn end_at_fragments(references: [Reference], source: [u8]) -> Bool {
  every each in references { each.ends_at_fragment(source) }
}

pub spec fn Reference.ends_at_fragment(self, source: [u8]) -> Bool {
  if @has_fragment { source.get(@end) is some('#' | '&' | '\\') }
}

// How many more references a token may have, and how many bytes of resolved addresses. They're all
// held at once, and a short one can resolve to 16 KiB.
pub data Allowance { count: Size, address_size: Size }

pub const unlimited: Allowance = Allowance {
  count: Size.max_items(),
  address_size: Size.max_items(),
}

fn Allowance.spend_on(edit self, subject: Subject) {
  size = if subject is :place(:web(found, _)) { found.text.size } else { 0 }
  if @count == 0 or @address_size < size { fail Refusal.too_many_references }
  @count -= 1
  @address_size -= size
}

// A reference counts as the longer of its own address, which has been paid for, and the one that
// it's linked to.
pub fn Allowance.spend_on_link(edit self, target: Target, linked_size: Int) {
  :web(own, _) = target else return
  excess = max(linked_size - own.text.size, 0)
  if @address_size < excess { fail Refusal.too_many_references }
  @address_size -= excess
}

// Reads the reference in `value[start..end]`. Returns none if it can't lead to the web, or is only
// to a part of its own document.
pub fn read_at(
  value: [u8],
  start: Size,
  end: Size,
  role: Role,
  base: Address,
  edit allowance: Allowance,
) -> Reference? {
  // It ends at the first `#`, if there is one.
  claim if succeeds and result is some(found) {
    start <= found.start < found.end <= end
      and (every at in start..found.end { value[at] != '#' })
      and found.has_fragment == value[start..end].has('#')
      and if found.has_fragment { value.get(found.end) == '#' }
  }

  _ = tasks.yield_now()  // One token can hold a million, and other callers share this core.

  (from, to) = without_fragment(value[start..end])
  if from == to { return none }

  written = value[start + from..start + to]
  resolution = address.resolve(base, value[start..end])
  if resolution is not :not_web
      and written.has('\\')
      and encoding.has_doubtful_backslash(address.path_as_written(base, written)) {
    fail Refusal.doubtful_backslash
  }

  subject: Subject = match resolution {
    :web(found) => :place(:web(found, address.form_of(written)))
    // Old pages often have a base on their author's disk, which would break links to the archive.
    :invalid | :not_web if role is :base => :place(:web(base, :relative))
    :invalid => :place(:invalid)
    :not_web if role.is_loaded() => :document(try data_url.parse(written))
    :not_web => return none
  }

  allowance.spend_on(subject)
  has_fragment: ProofOnly<Bool> = proof_only(value[start..end].has('#'))
  Reference { start: start + from, end: start + to, role, subject, has_fragment }
}

// Returns the part of a reference that's replaced.
fn without_fragment(written: [u8]) -> (Size, Size) {
  claim result.0 <= result.1 <= written.size

  // The fragment is all after it, and nothing but padding is left on either side.
  claim every at in 0..result.1 { written[at] != '#' }
  claim every at in 0..result.0 { address.padding.has(written[at]) }
  claim written.get(result.1) == '#'
    or every at in result.1..written.size { address.padding.has(written[at]) }

  start = written.skip(0, address.padding)
  if written.find('#') is some(hash) { return (start, hash) }

  var end = written.size
  while end > start and address.padding.has(written[end - 1]) { end -= 1 }
  (start, end)
}

// Turns a reference that was found in `decoded` into one in the source of `decoded`.
pub fn Reference.in_source_of(take self, decoded: Decoded) -> Reference {
  // What follows the reference, such as its fragment, is all written after the part that's
  // replaced.
  claim every at in (old self).end..decoded.bytes.size { result.end <= decoded.origins[at] }
  claim if (old self).end < decoded.bytes.size { result.end == decoded.origins[(old self).end] }
  claim result.has_fragment == (old self).has_fragment

  (start, end) = decoded.source_range(@start, @end)
  Reference { ..self, start, end }
}

// The same, where what was decoded was the character references in `source`.
pub fn Reference.in_html_source_of(take self, decoded: Decoded, source: [u8]) -> Reference {
  follows_escape = decoded.follows_escape(@start)
  var outer = Reference { ..self, html_depth: @html_depth + 1 }.in_source_of(decoded)
  if follows_escape and source[outer.start - 1] != ';' { outer.open_escapes += 1 }
  outer
}

pub fn Reference.moved_by(take self, offset: Size) -> Reference {
  Reference { ..self, start: @start + offset, end: @end + offset }
}

// Whether `destination` would make `-->` or `--!>` here. It has no `>` of its own, and no
// reference stops just before a `-` or a `!`.
pub fn Reference.would_end_comment(self, destination: Str) -> Bool {
  @may_end_comment and (destination.ends_with("--") or destination.ends_with("--!"))
}

// `destination`, with each `&` escaped once for each time that a browser will decode it. Unless it
// begins with a slash it could run into an open escape, so a semicolon ends each of those.
pub spec fn Reference.escaped(self, destination: [u8]) -> [u8] {
  ";".repeat(if destination.starts_with("/") { 0 } else { @open_escapes }).bytes
    + destination.replace("&", "&" + "amp;".repeat(@html_depth))
}

// Returns `destination` as it has to be written in this reference's place.
pub fn Reference.escape(self, take destination: Text) -> LazyBytes {
  claim result.bytes() == @escaped(old destination)

  semicolons = ";".repeat(if destination.starts_with("/") { 0 } else { @open_escapes })
  var text = lazy_bytes.link(destination, @html_depth)
  text.prepend_plain(semicolons)
  text
}
