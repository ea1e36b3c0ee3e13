// Finds the references in HTML. It reads tags as a browser does, so it doesn't see into comments
// or scripts. It does see into fallbacks, which only some browsers read, such as <noscript> and
// Internet Explorer's conditional comments.
import tasks
import html/scan
import ./address { Address }
import ./attributes
import ./css
import ./document
import ./markup { StartTag, lower_name, unescape }
import ./nesting { Nesting }
import ./reference { Allowance, Reference }
import ./svg_style { SvgStyle }

// What has to be remembered from one piece of a page to the next.
pub type Scanner {
  base: Address,
  depth: Size = 0,  // how many pages this one is written inside
  has_base_element: Bool = false,
  fallback_ends: List<Text> = [],  // what ends each fallback that it's inside
  raw_element: Text? = none,       // the element whose contents come next, if those aren't markup
  nesting: Nesting = Nesting.new(),
  svg_style: SvgStyle = SvgStyle.new(),
}

const raw_elements: [Str] = ["script", "style", "title", "textarea", "xmp", "plaintext"]
const fallback_elements: [Str] = ["noscript", "noframes", "noembed", "iframe"]

const cdata_start = "<![CDATA["
const comment_end = "-->"

pub fn Scanner.new(take address: Address) -> Scanner { Scanner { base: address } }

// Returns the references in a whole page.
pub fn references(
  source: [u8],
  base: Address,
  edit allowance: Allowance,
  depth: Size = 0,
) -> List<Reference> {
  claim if succeeds { reference.end_at_fragments(result, source) }

  document.check_depth(depth)
  var scanner = Scanner { base, depth }
  scanner.scan_whole(source, edit allowance)
}

fn Scanner.scan_whole(edit self, source: [u8], edit allowance: Allowance) -> List<Reference> {
  claim if succeeds { reference.end_at_fragments(result, source) }

  var found = List<Reference>(), at = 0
  while @scan_token(source, at, true, edit found, edit allowance) is some(end) { at = end }
  @finish()
  found
}

// Adds the references in the token at `at` to `found`, and returns where the token ends. Returns
// none if there's no token, or if it may be unfinished. When `is_last`, that's only a tag that the
// page ends in the middle of, which a browser drops.
pub fn Scanner.scan_token(
  edit self,
  source: [u8],
  at: Size,
  is_last: Bool,
  edit found: List<Reference>,
  edit allowance: Allowance,
) -> Size? {
  claim if succeeds and reference.end_at_fragments(old found, source) {
    reference.end_at_fragments(found, source)
  }

  if at == source.size { return none }
  if @raw_element is not none {
    @scan_raw_text(source, at, is_last, edit found, edit allowance)
  } else {
    @scan_markup(source, at, is_last, edit found, edit allowance)
  }
}

// Takes the end of the page.
pub fn Scanner.finish(self) { @svg_style.finish(@base) }

pub fn Scanner.is_in_svg_style(self) -> Bool { @nesting.is_in_svg_style() }

// This and the next few return where the token at `at` ends, or none if it's unfinished.
fn Scanner.scan_markup(
  edit self,
  source: [u8],
  at: Size,
  is_last: Bool,
  edit found: List<Reference>,
  edit allowance: Allowance,
) -> Size? {
  claim if succeeds and reference.end_at_fragments(old found, source) {
    reference.end_at_fragments(found, source)
  }

  if source[at] == '<' and source.size - at < 3 and not is_last { return none }
  if @nesting.allows_cdata() and source[at..].starts_with(cdata_start) {
    return @scan_cdata(source, at, is_last, edit found, edit allowance)
  }

  var spans = List<scan.Attribute>()
  match scan.markup_at(source, at) {
    :text if @nesting.svg_style() is some(number) =>
      @scan_svg_style(number, source, at, is_last, edit found, edit allowance)
    :text => at + 1 + source[at + 1..].find_or_end('<')
    :empty_end_tag => at + 3
    :comment => @scan_comment(source, at, is_last, edit found, edit allowance)
    :end_tag => {
      tag = try scan.tag(source, at + 2, edit spans)
      _ = tasks.yield_now()  // A srcdoc can hold millions, and each may search the open elements.
      @nesting.close(lower_name(source[at + 2..tag.name_end]))
      tag.end
    }
    :start_tag => {
      scan.Tag { name_end, end, is_self_closing, .. } = try scan.tag(source, at + 1, edit spans)
      name = lower_name(source[at + 1..name_end])
      tag = StartTag { name, is_self_closing, attributes: spans, source }
      is_foreign = @nesting.open(tag)
      @scan_attributes(tag, is_foreign, edit found, edit allowance)
      if not is_foreign and @holds_raw_text(name) { @raw_element = name }
      end
    }
  }
}

// A fallback inside one of its own kind ends where that one does, so it's read as part of it.
fn Scanner.holds_raw_text(self, element: Str) -> Bool {
  raw_elements.has(element)
    or (fallback_elements.has(element) and not @fallback_ends.has("</{element}>"))
}

fn Scanner.scan_comment(
  self,
  source: [u8],
  at: Size,
  is_last: Bool,
  edit found: List<Reference>,
  edit allowance: Allowance,
) -> Size? {
  is_conditional = source[at..].starts_with("<!--[if")
  if is_conditional and @fallback_ends.has(comment_end) { return at + "<!--".size }

  comment = scan.comment(source, at)
  end = try if_finished(comment.end, source, is_last)

  // allow(may-not-terminate): each kind of fallback is only entered once.
  if is_conditional {
    @scan_fallback(
      source,
      comment.text_start,
      comment.text_end,
      comment_end,
      edit found,
      edit allowance,
    )
  } else if stylesheet_href(source[..comment.text_end], at) is some(span) {
    value = unescape(source, span.value_start, span.value_end)
    if reference.read_at(value.bytes, 0, value.bytes.size, :image_or_style, @base, edit allowance)
        is some(each) {
      found.push(each.in_html_source_of(value, source))
    }
  }

  end
}

// Finds the quoted `href` in the <?xml-stylesheet?> at `start`, which HTML takes for a comment.
fn stylesheet_href(source: [u8], start: Size) -> scan.Attribute? {
  rest = try source[start..].strip_prefix("<?xml-stylesheet")
  if not attributes.spaces.has(try rest.first()) { return none }

  var at = source.skip(source.size - rest.size, attributes.spaces)
  while at < source.size {
    (span, end) = scan.attribute(source, at)
    if source[span.name_start..span.name_end] == "href" {
      is_quoted = source.get(span.value_end) is some('"' | '\'')
      return if is_quoted { span } else { none }
    }

    at = source.skip(end, attributes.spaces)
  }

  none
}

fn Scanner.scan_raw_text(
  edit self,
  source: [u8],
  at: Size,
  is_last: Bool,
  edit found: List<Reference>,
  edit allowance: Allowance,
) -> Size? {
  name = @raw_element else panic("not in raw text")
  if name == "plaintext" { return source.size }  // It has no end tag.

  end = try if_finished(scan.raw_text_end(source, at, name), source, is_last)
  if name == "style" { @scan_css(source, at, end, edit found, edit allowance) }

  // allow(may-not-terminate): each kind of fallback is only entered once.
  if fallback_elements.has(name) {
    @scan_fallback(source, at, end, "</{name}>", edit found, edit allowance)
  }

  @raw_element = none
  end
}

// Most browsers skip these contents, so nothing in them may affect what follows.
fn Scanner.scan_fallback(
  self,
  source: [u8],
  start: Size,
  end: Size,
  ending: Str,
  edit found: List<Reference>,
  edit allowance: Allowance,
) {
  var inner = Scanner {
    base: @base,
    depth: @depth,
    has_base_element: @has_base_element,
    fallback_ends: @fallback_ends + [ending],
    nesting: Nesting.new(@nesting.surroundings()),
  }

  // For a browser that reads them, the ending finishes a tag that lacks its `>`. That may not
  // have arrived, unless this is inside another fallback, whose bytes needn't be copied again.
  inside = if @fallback_ends.is_empty() {
    inner.scan_whole(concat([source[start..end], ending]), edit allowance)
  } else {
    size = end - start + source[end..].find_or_end('>') + 1
    inner.scan_whole(source[start..].first_items(size), edit allowance)
  }

  for each in take inside {
    if start + each.end > end { continue }
    var outer = each.moved_by(start)
    if ending == comment_end and source.get(outer.end) == '>' { outer.may_end_comment = true }
    found.push(outer)
  }
}

fn Scanner.scan_cdata(
  edit self,
  source: [u8],
  at: Size,
  is_last: Bool,
  edit found: List<Reference>,
  edit allowance: Allowance,
) -> Size? {
  start = at + cdata_start.size
  (text, rest) = source[start..].cut_bytes("]]>")
  if rest is none and not is_last { return none }
  if @nesting.svg_style() is some(number) {
    for each in take @svg_style.read_run(number, text, @base, edit allowance) {
      found.push(each.moved_by(start))
    }
  }

  source.size - (rest?.size else 0)
}

fn Scanner.scan_svg_style(
  edit self,
  number: Int,
  source: [u8],
  at: Size,
  is_last: Bool,
  edit found: List<Reference>,
  edit allowance: Allowance,
) -> Size? {
  end = try if_finished(scan.text_end(source, at), source, is_last)
  text = unescape(source, at, end, in_attribute: false)
  for each in take @svg_style.read_run(number, text.bytes, @base, edit allowance) {
    found.push(each.in_html_source_of(text, source))
  }

  end
}

fn Scanner.scan_css(
  self,
  source: [u8],
  start: Size,
  end: Size,
  edit found: List<Reference>,
  edit allowance: Allowance,
) {
  for each in take css.references(source[start..end], @base, edit allowance) {
    found.push(each.moved_by(start))
  }
}

// A token that reaches the end of what has arrived may go on.
fn if_finished(end: Size, source: [u8], is_last: Bool) -> Size? {
  if end < source.size or is_last { end } else { none }
}

fn Scanner.scan_attributes(
  edit self,
  tag: StartTag,
  is_foreign: Bool,
  edit found: List<Reference>,
  edit allowance: Allowance,
) {
  claim if succeeds and reference.end_at_fragments(old found, tag.source) {
    reference.end_at_fragments(found, tag.source)
  }

  surroundings = @nesting.surroundings()
  for span in tag.attributes {
    syntax = attributes.syntax_of(tag, tag.name_at(span), is_foreign, surroundings) else continue
    value = unescape(tag.source, span.value_start, span.value_end)
    in_value = attributes.references(value.bytes, syntax, @base, @depth, edit allowance)
    if syntax is :single(:base) and not @has_base_element and not @nesting.is_in_template() {
      @has_base_element = true
      if in_value.first()?.subject is some(:place(:web(base, _))) { @base = base }
    }

    for each in take in_value { found.push(each.in_html_source_of(value, tag.source)) }
  }
}
