// What HTML's attributes mean: which hold references, what those are for, and how each is written.
import ./address { Address }
import ./css
import ./encoding
import ./markup { StartTag }
import ./page
import ./reference { Allowance, Reference, Role }

pub type Syntax = single(Role) | style | srcset | values | refresh | refresh_or_image | page

// Returns none for an attribute that holds no reference. A foreign element is one of SVG or MathML.
pub fn syntax_of(
  tag: StartTag,
  attribute: Str,
  is_foreign: Bool,
  surroundings: Surroundings,
) -> Syntax? {
  match (tag.name, attribute) {
    ("a" | "area", "href") | ("a", "xlink:href") => :single(:link)
    (_, "href" | "xlink:href") if is_foreign => :single(role_of_source(tag, surroundings))
    (_, name) if is_foreign and svg_properties.has(name) => :style
    ("set" | "animate", "from" | "to" | "values") => syntax_of_animation(tag, attribute)
    ("link", "href") => :single(role_of_link_element(tag))
    ("base", "href") => :single(:base)
    ("form", "action") | ("button" | "input", "formaction") => :single(:link)
    ("blockquote" | "q" | "ins" | "del", "cite") | (_, "longdesc") => :single(:link)
    (_, "src") | ("object", "data") => :single(role_of_source(tag, surroundings))
    (_, "poster" | "lowsrc") => :single(:image_or_style)
    (element, "background") if elements_with_backgrounds.has(element) => :single(:image_or_style)
    (_, "dynsrc") | ("applet", "codebase") => :single(:embed)
    ("param", "value") if tag.keyword("name") is "movie" | "src" | "url" | "filename" =>
      :single(if surroundings.is_in_image_object { :image_or_style } else { :embed })
    ("img" | "image" | "amp-img" | "source", "srcset") | ("link", "imagesrcset") => :srcset
    ("meta", "content") => syntax_of_meta_content(tag)
    // Scripts that load things lazily copy these to `src` and `srcset`. An object loads from `data`
    // and not from `src`, so what a script does with its `data-src` can't be guessed.
    ("img", "data-src" | "data-original" | "data-lazy-src") => :single(:image_or_style)
    ("object", "data-src") => none
    (element, "data-src") if embedding_elements.has(element) =>
      :single(role_of_source(tag, surroundings))
    ("img" | "source", "data-srcset") | ("img", "data-lazy-srcset") => :srcset
    ("iframe", "srcdoc") => :page
    (_, "style") => :style
    else => none
  }
}

const elements_with_backgrounds: [Str] = [
  "body", "table", "colgroup", "col", "thead", "tbody", "tfoot", "tr", "td", "th", "layer",
  "ilayer",
]

// What a <meta> calls the picture that's shown with a link to its page.
const preview_images: [Str] = ["og:image", "og:image:url", "og:image:secure_url", "twitter:image"]

fn syntax_of_meta_content(meta: StartTag) -> Syntax? {
  is_image =
    preview_images.has(meta.keyword("property")) or preview_images.has(meta.keyword("name"))
  match (meta.keyword("http-equiv") == "refresh", is_image) {
    (true, true) => :refresh_or_image
    (true, false) => :refresh
    (false, true) => :single(:image_or_style)
    (false, false) => none
  }
}

// The CSS properties that can hold a url(), and that SVG also has as attributes.
const svg_properties: [Str] = [
  "fill", "stroke", "filter", "mask", "clip-path", "cursor", "marker-start", "marker-mid",
  "marker-end",
]

// An SVG animation's values are read as the attribute that it gives them to.
fn syntax_of_animation(animation: StartTag, attribute: Str) -> Syntax? {
  animated = animation.keyword("attributename")
  if animated is "href" | "xlink:href" {
    return if attribute == "values" { :values } else { :single(:image_or_style) }
  }

  if svg_properties.has(animated) { :style } else { none }
}

// The relations that a browser never fetches. One that isn't known here might be fetched.
const relations_to_follow: [Str] = [
  "alternate", "author", "bookmark", "canonical", "contents", "copyright", "first", "help", "home",
  "index", "last", "license", "made", "me", "next", "prev", "previous", "shortlink", "start", "up",
]

fn role_of_link_element(link: StartTag) -> Role {
  rel = link.keyword("rel")
  if rel.words().all(word => relations_to_follow.has(word)) { return :link }

  // Icons have many names, such as apple-touch-icon and image_src.
  if ["stylesheet", "icon", "image"].any(part => rel.contains(part)) { return :image_or_style }

  loaded_as = link.keyword("as")
  may_be_image_or_style = loaded_as is "image" | "style"
    or (loaded_as.is_empty() and rel.words().any(word => word is "preload" | "prefetch"))
  if may_be_image_or_style { :image_or_style } else { :embed }
}

// Any other element that has a source, such as <input> or <amp-img>, may show an image.
const embedding_elements: [Str] = [
  "script", "iframe", "frame", "layer", "ilayer", "object", "embed", "video", "audio", "source",
  "track", "bgsound",
]

fn role_of_source(tag: StartTag, surroundings: Surroundings) -> Role {
  is_image = match tag.name {
    "object" | "embed" => has_image_type(tag)
    "source" => surroundings.is_in_picture or has_image_type(tag)
    element => not embedding_elements.has(element)
  }

  if is_image { :image_or_style } else { :embed }
}

fn has_image_type(tag: StartTag) -> Bool { tag.keyword("type").starts_with("image") }

// What the elements around a tag say about it. A <source> belongs to the nearest picture or player,
// and a <param> to the nearest object or applet. Each is an image if that is.
pub data Surroundings { is_in_picture: Bool = false, is_in_image_object: Bool = false }

// Returns the surroundings inside the element that `tag` begins.
pub fn Surroundings.inside(self, tag: StartTag) -> Surroundings {
  match tag.name {
    "picture" => Surroundings { ..self, is_in_picture: true }
    "video" | "audio" => Surroundings { ..self, is_in_picture: false }
    "object" => Surroundings { ..self, is_in_image_object: has_image_type(tag) }
    "applet" => Surroundings { ..self, is_in_image_object: false }
    else => self
  }
}

// Returns the references in an attribute's decoded value. `depth` counts the pages around the
// one that has the attribute.
pub fn references(
  value: [u8],
  syntax: Syntax,
  base: Address,
  depth: Size,
  edit allowance: Allowance,
) -> List<Reference> {
  claim if succeeds { reference.end_at_fragments(result, value) }

  (spans, role): (List<(Size, Size)>, Role) = match syntax {
    :style => return css.references(value, base, edit allowance)
    :page => {
      encoding.check_shifts(value)

      // allow(may-not-terminate): page.references refuses a depth over document.max_nesting.
      return page.references(value, base, edit allowance, depth + 1)
    }
    :single(its_role) => ([(0, value.size)], its_role)
    :srcset => (srcset_addresses(value), :image_or_style)
    :values => (animation_values(value), :image_or_style)
    // The reader doesn't choose to follow a refresh, so it isn't a link.
    :refresh => ([refresh_address(value) else return []], :embed)
    :refresh_or_image => match refresh_address(value) {
      some(span) => ([span], :embed)
      none => ([(0, value.size)], :image_or_style)
    }
  }

  spans.filter_map(
    ((start, end)) => reference.read_at(value, start, end, role, base, edit allowance)
  )
}

pub const spaces = ascii_set(" \t\n\r\u{c}")
const separators = ascii_set(" \t\n\r\u{c},")

// Finds the addresses in a value such as "a.png 1x, b.png 2x". An address may contain commas.
fn srcset_addresses(value: [u8]) -> List<(Size, Size)> {
  var spans = List<(Size, Size)>(), at = value.skip(0, separators)
  while at < value.size {
    word = value[at..].cut_in(spaces).0
    spans.push((at, at + word.trim_end_chars(",").size))
    at += word.size
    if not word.ends_with(",") { at = descriptors_end(value, at) }
    at = value.skip(at, separators)
  }

  spans
}

fn descriptors_end(value: [u8], start: Size) -> Size {
  var is_in_parentheses = false
  for at in start..value.size {
    match value[at] {
      ',' if not is_in_parentheses => return at
      '(' => is_in_parentheses = true
      ')' => is_in_parentheses = false
      else => {}
    }
  }

  value.size
}

// Finds the addresses in a value such as "a.png; b.png".
fn animation_values(value: [u8]) -> List<(Size, Size)> {
  var spans = List<(Size, Size)>(), at = 0
  for item in value.split(';') {
    spans.push((at, at + item.size))
    at += item.size + 1
  }

  spans
}

// Finds the address in a value such as "5; URL='next.html'".
fn refresh_address(value: [u8]) -> (Size, Size)? {
  delay_start = value.skip(0, spaces)
  delay_end = value.skip(delay_start, ascii_set("0123456789."))
  if delay_end == delay_start { return none }

  var at = value.skip(delay_end, spaces)
  if value.get(at) is some(';' | ',') { at = value.skip(at + 1, spaces) }
  if at == delay_end { return none }

  if value[at..].starts_with_no_case_ascii("url") {
    equals = value.skip(at + 3, spaces)
    if value.get(equals) == '=' { at = value.skip(equals + 1, spaces) }
  }

  if value.get(at) is some(quote) and quote is '"' | '\'' {
    (at + 1, at + 1 + value[at + 1..].find_or_end(quote))
  } else {
    (at, value.size)
  }
}
