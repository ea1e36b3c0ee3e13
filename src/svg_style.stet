// Finds the references in SVG's <style> elements. Comments, CDATA markers and child elements cut
// one's text into runs, which a browser joins. Each run is rewritten by itself as it arrives, and
// the page is refused if the joined text turns out to have any other references.
import ./address { Address }
import ./css
import ./document { Refusal }
import ./reference { Allowance, Reference }

// The latest element that had any text.
pub type SvgStyle {
  element_number: Int = 0,
  joined: List<u8> = [],
  spans: List<(Size, Size)> = [],  // the references that were found, as parts of `joined`
}

pub fn SvgStyle.new() -> SvgStyle { SvgStyle {} }

// Returns the references in a run of text. Elements are numbered in the order that they begin.
pub fn SvgStyle.read_run(
  edit self,
  element_number: Int,
  run: [u8],
  base: Address,
  edit allowance: Allowance,
) -> List<Reference> {
  // This goes on after another <style> inside it, so its earlier text is gone.
  if element_number < @element_number { fail Refusal.split_style }
  if element_number > @element_number {
    @finish(base)
    self = SvgStyle { element_number }
  }

  found = css.references(run, base, edit allowance, is_excerpt: true)
  for each in found {
    @spans.push((@joined.size + each.start, @joined.size + each.end))
  }

  @joined.extend(run)
  found
}

pub fn SvgStyle.finish(self, base: Address) {
  if css.reference_spans(@joined, base) != @spans { fail Refusal.split_style }
}
