// Follows where a page is SVG or MathML, which are called foreign content. There, <style> and
// <script> hold markup, and a CDATA section is text.
import html

// The open elements that switch between HTML and foreign content.
pub type Nesting { switches: List<Switch> = [] }

type Switch { element: Text, holds_html: Bool, open_html_elements: List<Text> = [] }

// So that a page that's nested deeply isn't searched in full at each end tag.
const max_closed_at_once = 64

pub fn Nesting.new() -> Nesting { Nesting {} }

fn Nesting.is_foreign(self) -> Bool { @switches.last()?.holds_html == false }

// A CDATA section is text wherever the innermost element is foreign, even one that holds HTML.
pub fn Nesting.allows_cdata(self) -> Bool { @switches.last()?.open_html_elements.size == 0 }

// Takes a start tag, and returns whether its element is foreign.
pub fn Nesting.open(
  edit self,
  element: Str,
  is_self_closing: Bool,
  attribute_names: fn() -> List<Text>,
) -> Bool {
  if @is_foreign() {
    tag = html.Tag { name: element, attributes: attribute_names().map(name => (name, "")) }
    if html.is_breakout_tag(tag) { @return_to_html() }
  }

  is_root = element is "svg" | "math"
  if not is_root and not @is_foreign() {
    if not html.is_void(element) and edit @switches.last() is some(last) {
      last.open_html_elements.push(element)
    }

    return false
  }

  if not is_self_closing and (is_root or html.is_integration_tag(element)) {
    @switches.push(Switch { element, holds_html: not is_root })
  }

  true
}

// Takes an end tag.
pub fn Nesting.close(edit self, element: Str) {
  if element is "p" | "br" { @return_to_html() }

  if edit @switches.last() is some(last) and last.open_html_elements.last() == element {
    _ = last.open_html_elements.pop()
    return
  }

  for at in reverse max(@switches.size - max_closed_at_once, 0)..@switches.size {
    if @switches[at].element == element { return @switches.truncate(at) }

    // An end tag in SVG that's inside HTML doesn't reach the SVG around that HTML.
    if at < @switches.size - 1 and not @switches[at].open_html_elements.is_empty() { return }
  }
}

fn Nesting.return_to_html(edit self) {
  while @is_foreign() { _ = @switches.pop() }
}
