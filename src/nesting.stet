// Follows which elements are open in a page, since three things depend on what a tag is inside:
// - In SVG or MathML, which are called foreign content, <style> and <script> hold markup, and a
//   CDATA section is text.
// - A <base> in a template has no effect.
// - A picture or an object decides whether the <source> or <param> in it is an image.
// Any element's end tag can close those, so all are followed, except the ones that a browser opens
// or closes without a tag.
import html
import ./attributes { Surroundings }
import ./markup { StartTag }

// The open elements, outermost first.
pub type Nesting {
  elements: List<Element> = [],
  outside: Surroundings,  // that of a tag that's in none of them
  start_tag_count: Int = 0,
  has_had_foreign: Bool = false,
}

// A switch is an element at which a page goes into a template or foreign content, or back to HTML,
// or that changes the surroundings.
type Element {
  number: Int,
  name: Text,
  language: Language,
  rank: Rank,
  holds_html: Bool,
  is_switch: Bool,
  inside: Surroundings,
}

type Language = html | svg | math

// What the HTML standard calls an element, which decides the end tags that can close it.
type Rank = ordinary | formatting | special | scope

// Old pages leave any number of paragraphs open, so past this many the oldest are forgotten.
const max_open = 256

pub fn Nesting.new(outside: Surroundings = Surroundings {}) -> Nesting { Nesting { outside } }

pub fn Nesting.surroundings(self) -> Surroundings { @elements.last()?.inside else @outside }

// A CDATA section is text wherever the innermost element is foreign, even one that holds HTML.
pub fn Nesting.allows_cdata(self) -> Bool { @elements.last()?.language is some(:svg | :math) }

pub fn Nesting.is_in_template(self) -> Bool {
  @elements.any(each => each.language is :html and each.name == "template")
}

pub fn Nesting.is_in_svg_style(self) -> Bool {
  @has_had_foreign and @elements.any(each => each.language is :svg and each.name == "style")
}

// If the innermost element is an SVG <style>, returns which of the page's start tags began it.
pub fn Nesting.svg_style(self) -> Int? {
  last = try @elements.last()
  if last.language is :svg and last.name == "style" { last.number } else { none }
}

// Takes a start tag, and returns whether its element is foreign.
pub fn Nesting.open(edit self, tag: StartTag) -> Bool {
  name = tag.name
  if @is_foreign() and html.is_breakout_tag(html.Tag { name, attributes: tag.keywords() }) {
    @return_to_html()
  }

  @start_tag_count += 1
  (number, language) = (@start_tag_count, @language_of(name))
  inside = @surroundings().inside(tag)
  if language is :html {
    // The end tags of these four leave what's inside them open.
    if not html.is_void(name) and name is not "html" | "head" | "body" | "form" {
      is_switch = name == "template"
      rank = rank_of(name)
      @push(Element { number, name, language, rank, holds_html: true, is_switch, inside })
    }

    return false
  }

  @has_had_foreign = true
  if tag.is_self_closing { return true }
  (rank, holds_html): (Rank, Bool) = match (language, name) {
    (:svg, "foreignobject" | "desc" | "title") => (:scope, true)
    (:math, "mi" | "mo" | "mn" | "ms" | "mtext") => (:scope, true)
    (:math, "annotation-xml") =>
      (:scope, tag.keyword("encoding") is "text/html" | "application/xhtml+xml")
    else => (:ordinary, false)
  }

  @push(Element {
    number,
    name,
    language,
    rank,
    holds_html,
    is_switch: holds_html or name == language.name,
    inside,
  })

  true
}

// Takes an end tag.
pub fn Nesting.close(edit self, name: Str) {
  if name is "p" | "br" { @return_to_html() }

  for at in reverse 0..@elements.size {
    if @elements[at].language is :html { break }
    if @elements[at].name == name { return @elements.truncate(at) }
  }

  @close_by_html_rules(name)
}

fn Nesting.close_by_html_rules(edit self, name: Str) {
  rank = rank_of(name)
  at = @elements.find_last_where(each => each.is_closed_by(name) or each.stops(name, rank))
    else return
  if not @elements[at].is_closed_by(name) { return }

  // In <b><div></b>, the div stays open.
  if rank is :formatting
      and @elements[at..].find_last_where(each => each.rank is :special) is some(block) {
    @elements.truncate(at + block + 1)
    _ = @elements.remove(at)
  } else {
    @elements.truncate(at)
  }
}

fn Element.is_closed_by(self, end_tag: Str) -> Bool {
  @name == end_tag or (is_heading(end_tag) and is_heading(@name))
}

// Whether an end tag is ignored if this element is open inside the one that it names.
fn Element.stops(self, end_tag: Str, its_rank: Rank) -> Bool {
  match @rank {
    :ordinary | :formatting => false
    // It may be a paragraph that a browser has closed, which mustn't hide the SVG after it.
    :special => its_rank is :ordinary and not html.is_integration_tag(end_tag)
    :scope => match end_tag {
      "template" => false
      "table" | "caption" | "thead" | "tbody" | "tfoot" | "tr" | "td" | "th" =>
        @name is "table" | "template"
      else => true
    }
  }
}

fn Nesting.is_foreign(self) -> Bool { @elements.last()?.holds_html == false }

fn Nesting.return_to_html(edit self) {
  while @is_foreign() { _ = @elements.pop() }
}

// The language of an element that begins here.
fn Nesting.language_of(self, name: Str) -> Language {
  if @elements.last() is some(parent) {
    inherits = match (parent.language, parent.name[..], name) {
      (:math, "annotation-xml", "svg") => false
      (:math, _, "mglyph" | "malignmark") if parent.name != "annotation-xml" => true
      else => not parent.holds_html
    }

    if inherits { return parent.language }
  }

  Language.from_name(name) else :html
}

fn Nesting.push(edit self, take element: Element) {
  if element.inside != @surroundings() { element.is_switch = true }
  if @elements.size == max_open {
    _ = @elements.remove(@elements.find_where(each => not each.is_switch) else 0)
  }

  @elements.push(element)
}

fn is_heading(name: Str) -> Bool { name.bytes is ['h', '1'..='6'] }

// This leaves out the elements that never hold another.
fn rank_of(name: Str) -> Rank {
  match name {
    "a" | "b" | "big" | "code" | "em" | "font" | "i" | "nobr" | "s" | "small" => :formatting
    "strike" | "strong" | "tt" | "u" => :formatting
    "applet" | "caption" | "marquee" | "object" | "table" | "td" | "template" | "th" => :scope
    "address" | "article" | "aside" | "blockquote" | "button" | "center" | "dd" => :special
    "details" | "dialog" | "dir" | "div" | "dl" | "dt" | "fieldset" | "figcaption" => :special
    "figure" | "footer" | "header" | "hgroup" | "li" | "listing" | "main" | "menu" => :special
    "nav" | "ol" | "p" | "pre" | "search" | "section" | "select" | "summary" => :special
    "tbody" | "tfoot" | "thead" | "tr" | "ul" => :special
    else => if is_heading(name) { :special } else { :ordinary }
  }
}
