// Bytes that are only written out as they're read. Escapes and base64 can make one token's links
// hundreds of times longer, which is too much to hold at once.
import codec

pub type LazyBytes { parts: List<Part> = [] }  // The first part is at the end.

// A link has how many times it's escaped for HTML.
type Part = plain(List<u8>) | link(Text, Size) | base64(LazyBytes)

const max_plain_size = 64 << 10

pub spec fn LazyBytes.bytes(self) -> [u8] { bytes_of(@parts) }

spec fn bytes_of(parts: [Part]) -> [u8] {
  first = parts.last() else return []
  written = match first {
    :plain(bytes) => bytes[..]
    :link(text, depth) => text.bytes.replace("&", "&" + "amp;".repeat(depth))
    :base64(inner) => codec.standard_base64_of(bytes_of(inner.parts))
  }

  written + bytes_of(parts[..parts.size - 1])
}

pub fn LazyBytes.new() -> LazyBytes {
  claim result.bytes().is_empty()

  LazyBytes {}
}

// `text`, with each `&` escaped `depth` times.
pub fn link(take text: Text, depth: Size) -> LazyBytes {
  claim result.bytes() == (old text).bytes.replace("&", "&" + "amp;".repeat(depth))

  LazyBytes { parts: [:link(text, depth)] }
}

pub fn base64(take inner: LazyBytes) -> LazyBytes { LazyBytes { parts: [:base64(inner)] } }

pub fn LazyBytes.is_empty(self) -> Bool {
  claim if result { @bytes().is_empty() }

  @parts.is_empty()
}

pub fn LazyBytes.prepend(edit self, take start: LazyBytes) {
  claim @bytes() == (old start).bytes() + old @bytes()

  proof parts_join(start.parts, @parts)
  @parts.append(take start.parts)
}

pub fn LazyBytes.prepend_plain(edit self, start: [u8]) {
  claim @bytes() == start + old @bytes()

  var end = start.size
  while end > 0 {
    from = max(end - max_plain_size, 0)
    @parts.push(:plain(copy start[from..end]))
    end = from
  }
}

// Moves whole parts from the front to `output`, until that has `size` bytes or there are no more.
pub fn LazyBytes.read_into(edit self, edit output: List<u8>, size: Size) {
  claim output + @bytes() == old output + old @bytes()
  claim output.size >= size or @is_empty()

  while output.size < size and @parts.pop() is some(part) {
    invariant output + @bytes() == old output + old @bytes()

    match take part {
      :plain(bytes) => output.append(bytes)
      :link(text, _) if not text.has('&') => output.extend(text)
      :link(text, depth) => output.append(text.bytes.replace("&", "&" + "amp;".repeat(depth)))
      :base64(inner) => {
        // Only the end of base64 is padded, so the rest is encoded in whole groups of three.
        var rest = inner, start = List<u8>()

        // allow(may-not-terminate): base64 is only nested as deeply as data: URLs are.
        rest.read_into(edit start, max(size - output.size, 3))
        if not rest.is_empty() {
          rest.prepend_plain(start.split_off(start.size / 3 * 3))
          proof base64_joins(start, rest.bytes())
          @parts.push(:base64(rest))
        }

        output.extend(codec.base64(start))
      }
    }
  }
}

proof fn parts_join(start: [Part], rest: [Part]) {
  claim bytes_of(rest + start) == bytes_of(start) + bytes_of(rest)

  if not start.is_empty() { parts_join(start[..start.size - 1], rest) }
}

proof fn base64_joins(start: [u8], rest: [u8]) {
  require start.size % 3 == 0
  claim codec.standard_base64_of(start + rest)
    == codec.standard_base64_of(start) + codec.standard_base64_of(rest)
}
