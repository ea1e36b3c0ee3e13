// Which of HTML's attributes hold references, and how each is written.
import ./address { Address }
import ./css
import ./document { Refusal }
import ./encoding
import ./page
import ./reference { Allowance, Reference, Role }
import ./surroundings { Surroundings }

// An element's name, and the attributes that change what its others mean. Each is in lower case,
// and is "" if it's absent or means nothing there. A foreign element is one of SVG or MathML.
pub data Owner {
  element: Text,
  rel: Text,
  http_equiv: Text,
  name: Text,
  property: Text,
  attribute_name: Text,
  loads: Text,  // the `as` of a <link>, or the `type` of an <object>, an <embed> or a <source>
  is_foreign: Bool,
  surroundings: Surroundings,
}

pub type Syntax = single(Role) | style | srcset | values | refresh | refresh_or_image | page

// Returns none for an attribute that holds no reference.
pub fn syntax_of(owner: Owner, attribute: Str) -> Syntax? {
  match (owner.element[..], attribute) {
    ("a" | "area", "href") | ("a", "xlink:href") => :single(:link)
    (_, "href" | "xlink:href") if owner.is_foreign => :single(role_of_source(owner))
    (_, name) if owner.is_foreign and svg_properties.has(name) => :style
    ("set" | "animate", "from" | "to" | "values") => match owner.attribute_name[..] {
      "href" | "xlink:href" => if attribute == "values" {
        :values
      } else {
        :single(:image_or_style)
      }
      name => if svg_properties.has(name) { :style } else { none }
    }
    ("link", "href") => :single(role_of_link_element(owner))
    ("base", "href") => :single(:base)
    ("form", "action") | ("button" | "input", "formaction") => :single(:link)
    ("blockquote" | "q" | "ins" | "del", "cite") | (_, "longdesc") => :single(:link)
    (_, "src") | ("object", "data") => :single(role_of_source(owner))
    (_, "poster" | "lowsrc") => :single(:image_or_style)
    (element, "background") if elements_with_backgrounds.has(element) => :single(:image_or_style)
    (_, "dynsrc") | ("applet", "codebase") => :single(:embed)
    ("param", "value") if owner.name is "movie" | "src" | "url" | "filename" =>
      :single(if is_marked_as_image(owner) { :image_or_style } else { :embed })
    ("img" | "image" | "amp-img" | "source", "srcset") | ("link", "imagesrcset") => :srcset
    ("meta", "content") if is_preview_image(owner) => if owner.http_equiv == "refresh" {
      :refresh_or_image
    } else {
      :single(:image_or_style)
    }
    ("meta", "content") if owner.http_equiv == "refresh" => :refresh
    // Scripts that load things lazily copy these to `src` and `srcset`.
    ("img", "data-src" | "data-original" | "data-lazy-src") => :single(:image_or_style)
    (element, "data-src") if element != "object" and embedding_elements.has(element) =>
      :single(role_of_source(owner))
    ("img" | "source", "data-srcset") | ("img", "data-lazy-srcset") => :srcset
    ("iframe", "srcdoc") => :page
    (_, "style") => :style
    else => none
  }
}

const elements_with_backgrounds: [Str] = [
  "body", "table", "colgroup", "col", "thead", "tbody", "tfoot", "tr", "td", "th", "layer",
  "ilayer",
]

// What a <meta> calls the picture that's shown with a link to its page.
const preview_images: [Str] = ["og:image", "og:image:url", "og:image:secure_url", "twitter:image"]

fn is_preview_image(meta: Owner) -> Bool {
  preview_images.has(meta.property) or preview_images.has(meta.name)
}

// The CSS properties that can hold a url(), and that SVG also has as attributes.
const svg_properties: [Str] = [
  "fill", "stroke", "filter", "mask", "clip-path", "cursor", "marker-start", "marker-mid",
  "marker-end",
]

// The relations that a browser never fetches. One that isn't known here might be fetched.
const relations_to_follow: [Str] = [
  "alternate", "author", "bookmark", "canonical", "contents", "copyright", "first", "help", "home",
  "index", "last", "license", "made", "me", "next", "prev", "previous", "shortlink", "start", "up",
]

fn role_of_link_element(link: Owner) -> Role {
  if link.rel.words().all(word => relations_to_follow.has(word)) { return :link }

  // Icons have many names, such as apple-touch-icon and image_src.
  may_be_image_or_style = ["stylesheet", "icon", "image"].any(part => link.rel.contains(part))
    or link.loads is "image" | "style"
    or (link.loads.is_empty() and link.rel.words().any(word => word is "preload" | "prefetch"))
  if may_be_image_or_style { :image_or_style } else { :embed }
}

// Any other element that has a source, such as <input> or <amp-img>, may show an image.
const embedding_elements: [Str] = [
  "script", "iframe", "frame", "layer", "ilayer", "object", "embed", "video", "audio", "source",
  "track", "bgsound",
]

fn role_of_source(owner: Owner) -> Role {
  is_embed = embedding_elements.has(owner.element) and not is_marked_as_image(owner)
  if is_embed { :embed } else { :image_or_style }
}

fn is_marked_as_image(owner: Owner) -> Bool {
  surroundings.is_image_type(owner.loads) or owner.surroundings.make_image_of(owner.element)
}

// Returns the references in an attribute's decoded value. `depth` counts the pages around the
// one that has the attribute.
pub fn references(
  value: [u8],
  syntax: Syntax,
  base: Address,
  depth: Size,
  edit allowance: Allowance,
) -> List<Reference> {
  claim if succeeds { reference.end_at_fragments(result, value) }

  (spans, role): (List<(Size, Size)>, Role) = match syntax {
    :style => return css.references(value, base, edit allowance)
    :page if encoding.find_japanese_shift(value) is not none => fail Refusal.iso_2022_jp
    // allow(may-not-terminate): page.references refuses a depth over document.max_nesting.
    :page => return page.references(value, base, edit allowance, depth + 1)
    :single(its_role) => ([(0, value.size)], its_role)
    :srcset => (srcset_addresses(value), :image_or_style)
    :values => (animation_values(value), :image_or_style)
    // The reader doesn't choose to follow a refresh, so it isn't a link.
    :refresh => ([refresh_address(value) else return []], :embed)
    :refresh_or_image => match refresh_address(value) {
      some(span) => ([span], :embed)
      none => ([(0, value.size)], :image_or_style)
    }
  }

  spans.filter_map(
    ((start, end)) => reference.read_at(value, start, end, role, base, edit allowance)
  )
}

pub const spaces = ascii_set(" \t\n\r\u{c}")
const separators = ascii_set(" \t\n\r\u{c},")

// Finds the addresses in a value such as "a.png 1x, b.png 2x". An address may contain commas.
fn srcset_addresses(value: [u8]) -> List<(Size, Size)> {
  var spans = List<(Size, Size)>(), at = value.skip(0, separators)
  while at < value.size {
    word = value[at..].cut_in(spaces).0
    spans.push((at, at + word.trim_end_chars(",").size))
    at += word.size
    if not word.ends_with(",") { at = descriptors_end(value, at) }
    at = value.skip(at, separators)
  }

  spans
}

fn descriptors_end(value: [u8], start: Size) -> Size {
  var is_in_parentheses = false
  for at in start..value.size {
    match value[at] {
      ',' if not is_in_parentheses => return at
      '(' => is_in_parentheses = true
      ')' => is_in_parentheses = false
      else => {}
    }
  }

  value.size
}

// Finds the addresses in a value such as "a.png; b.png".
fn animation_values(value: [u8]) -> List<(Size, Size)> {
  var spans = List<(Size, Size)>(), at = 0
  for item in value.split(';') {
    spans.push((at, at + item.size))
    at += item.size + 1
  }

  spans
}

// Finds the address in a value such as "5; URL='next.html'".
fn refresh_address(value: [u8]) -> (Size, Size)? {
  delay_start = value.skip(0, spaces)
  delay_end = value.skip(delay_start, ascii_set("0123456789."))
  if delay_end == delay_start { return none }

  var at = value.skip(delay_end, spaces)
  if value.get(at) is some(';' | ',') { at = value.skip(at + 1, spaces) }
  if at == delay_end { return none }

  if value[at..].starts_with_no_case_ascii("url") {
    equals = value.skip(at + 3, spaces)
    if value.get(equals) == '=' { at = value.skip(equals + 1, spaces) }
  }

  if value.get(at) is some(quote) and quote is '"' | '\'' {
    (at + 1, at + 1 + value[at + 1..].find_or_end(quote))
  } else {
    (at, value.size)
  }
}
