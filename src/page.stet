// Finds the references in HTML. It reads tags as a browser with scripting turned off does, so it
// sees into <noscript>, and not into comments or scripts.
import html
import html/scan
import ./address { Address }
import ./attributes { Owner }
import ./css
import ./decoded { Decoded, Escape }
import ./reference { Reference }

// What has to be remembered from one piece of a page to the next.
pub type Scanner {
  base: Address,
  has_base_element: Bool = false,
  raw_element: Text? = none,  // the element whose contents come next, if those aren't markup
}

const raw_elements: [Str] = [
  "script", "style", "title", "textarea", "xmp", "iframe", "noembed", "noframes", "plaintext",
]

pub fn Scanner.new(take address: Address) -> Scanner { Scanner { base: address } }

// Adds the references in `source` to `found`, and returns how many bytes it has finished with.
// Unless `is_last`, the last token may be unfinished, so the next call has to begin with it.
pub fn Scanner.scan(edit self, source: [u8], is_last: Bool, edit found: List<Reference>) -> Size {
  var at = 0
  while at < source.size {
    end = if @raw_element is not none {
      @scan_raw_text(source, at, is_last, edit found)
    } else {
      @scan_markup(source, at, is_last, edit found)
    }

    // A browser drops a tag that the page ends in the middle of.
    at = end else return if is_last { source.size } else { at }
  }

  at
}

// This and the next few return where the token at `at` ends, or none if it's unfinished.
fn Scanner.scan_markup(
  edit self,
  source: [u8],
  at: Size,
  is_last: Bool,
  edit found: List<Reference>,
) -> Size? {
  if source[at] != '<' { return at + source[at..].find_or_end('<') }
  if source.size - at < 3 { return none }

  var spans = List<scan.Attribute>()
  match scan.markup_at(source, at) {
    :text => at + 1
    :empty_end_tag => at + 3
    :comment => if_finished(scan.comment(source, at).end, source, is_last)
    :end_tag => scan.tag(source, at + 2, edit spans)?.end
    :start_tag => {
      tag = try scan.tag(source, at + 1, edit spans)
      name = lower_name(source[at + 1..tag.name_end])
      @scan_attributes(source, name, spans, edit found)
      if raw_elements.has(name) { @raw_element = name }
      tag.end
    }
  }
}

fn Scanner.scan_raw_text(
  edit self,
  source: [u8],
  at: Size,
  is_last: Bool,
  edit found: List<Reference>,
) -> Size? {
  name = @raw_element else panic("not in raw text")
  if name == "plaintext" { return source.size }  // It has no end tag.

  end = try if_finished(scan.raw_text_end(source, at, name), source, is_last)
  if name == "style" {
    for each in take css.references(source[at..end], @base) { found.push(each.moved_by(at)) }
  }

  @raw_element = none
  end
}

// A token that reaches the end of what has arrived may go on.
fn if_finished(end: Size, source: [u8], is_last: Bool) -> Size? {
  if end < source.size or is_last { end } else { none }
}

fn Scanner.scan_attributes(
  edit self,
  source: [u8],
  element: Str,
  spans: [scan.Attribute],
  edit found: List<Reference>,
) {
  owner = Owner {
    element,
    rel: keyword_in(source, spans, "rel"),
    http_equiv: keyword_in(source, spans, "http-equiv"),
    name: keyword_in(source, spans, "name"),
  }

  for span in spans {
    syntax = attributes.syntax_of(owner, name_of(source, span)) else continue
    value = unescape(source, span.value_start, span.value_end)
    references = attributes.references(value.bytes, syntax, @base)
    if syntax is :single(:base) and not @has_base_element {
      @has_base_element = true
      if references.first()?.target is some(:absolute(base) | :relative(base)) { @base = base }
    }

    for each in take references { found.push(each.in_html_source_of(value)) }
  }
}

fn lower_name(written: [u8]) -> Text { written.lower_ascii().utf8_lossy() }

fn name_of(source: [u8], span: scan.Attribute) -> Text {
  lower_name(source[span.name_start..span.name_end])
}

// Returns an attribute's value in lower case, or "" if the tag doesn't have it.
fn keyword_in(source: [u8], spans: [scan.Attribute], name: Str) -> Text {
  span = spans.first_where(
    each => source[each.name_start..each.name_end].equals_no_case_ascii(name)
  ) else return ""
  lower_name(unescape(source, span.value_start, span.value_end).bytes.trim())
}

// Decodes character references, such as &amp;.
fn unescape(source: [u8], start: Size, end: Size) -> Decoded {
  decoded.decode(source, start, end, '&', (value, at) => {
    (text, size) = try html.parse_reference(value[at + 1..], in_attribute: true)
    Escape { text, end: at + 1 + size }
  })
}
