// Turns the references of one document into edits. The linker says where an address goes, and a
// document in a data: URL is rewritten here.
import tasks
import ./address { Address }
import ./catalog { Catalog }
import ./css
import ./data_url { DataUrl }
import ./document { Refusal }
import ./encoding
import ./lazy_bytes { LazyBytes }
import ./linker { Linker }
import ./page
import ./piece
import ./reference { Allowance, Reference, Target }
import ./splice { Edit }

pub data Editor {
  linker: Linker,
  address: Address,  // the document's own
  max_missing_size: Size,
}

// Whether nothing has changed that could alter an edit. The missing list may have grown, and the
// catalog may have been sorted.
spec fn Editor.judges_as_before(
  self,
  catalog: Catalog,
  before: Editor,
  catalog_before: Catalog,
) -> Bool {
  @linker.terms(catalog).is_same_as(before.linker.terms(catalog_before))
    and identical(self, Editor { ..before, linker: @linker })
}

// `depth` counts the data: URLs that the references are inside.
pub fn Editor.edits_for(
  edit self,
  edit catalog: Catalog,
  edit allowance: Allowance,
  references: [Reference],
  depth: Size = 0,
) -> List<Edit> {
  spec terms = old @linker.terms(catalog)
  claim if succeeds { piece.are_edits_for(result, references, terms) }
  claim if succeeds {
    piece.is_listed(@linker.missing, old @linker.missing, references, terms)
  }

  claim @judges_as_before(catalog, old self, old catalog)

  var edits = List<Edit>()
  for at, each in references {
    invariant piece.are_edits_for(edits, references[..at], terms)
    invariant piece.is_listed(@linker.missing, old @linker.missing, references[..at], terms)
    invariant @judges_as_before(catalog, old self, old catalog)

    _ = tasks.yield_now()  // so that other callers aren't held up
    proof linker.same_terms_agree(@linker.terms(catalog), terms)
    replacement = match each.subject {
      :place(target) => @rewrite_link(edit catalog, edit allowance, each, target)
      // allow(may-not-terminate): rewrite_data_url refuses a depth over document.max_nesting.
      :document(inner) => @rewrite_data_url(edit catalog, edit allowance, each, inner, depth + 1)
    }

    if @linker.missing_size > @max_missing_size { fail Refusal.too_many_missing }
    if replacement is some(text) {
      change = Edit { start: each.start, end: each.end, text }
      proof piece.one_more_reference(edits, references[..at], change, each, terms)
      edits.push(change)
    }
  }

  edits
}

// This and the next return what's written in place of `each`, or none if it's left alone.
fn Editor.rewrite_link(
  edit self,
  edit catalog: Catalog,
  edit allowance: Allowance,
  each: Reference,
  target: Target,
) -> LazyBytes? {
  spec terms = old @linker.terms(catalog)
  claim if succeeds and result is none { linker.is_destination(none, each.role, target, terms) }
  claim if succeeds and result is some(text) {
    any destination: Text {
      linker.is_destination(destination, each.role, target, terms)
        and text.bytes() == each.escaped(destination)
    }
  }

  claim every text: Text {
    @linker.missing.has(text)
      == ((old @linker).missing.has(text) or linker.is_missing(text, each.role, target, terms))
  }

  claim @judges_as_before(catalog, old self, old catalog)

  destination = try @linker.destination(edit catalog, each.role, target)

  // A destination outside the archive is the reference's own address, so it costs nothing more.
  allowance.spend_on_link(target, destination.size - @linker.prefix_size())
  if each.would_end_comment(destination) { fail Refusal.ends_comment }
  each.escape(destination)
}

fn Editor.rewrite_data_url(
  edit self,
  edit catalog: Catalog,
  edit allowance: Allowance,
  each: Reference,
  inner: DataUrl,
  depth: Size,
) -> LazyBytes? {
  spec terms = old @linker.terms(catalog)

  // The missing list only grows, and only by addresses that find no capture, at least as images.
  claim if succeeds {
    every text: Text {
      @linker.missing.has(text) == (old @linker).missing.has(text)
        or (@linker.missing.has(text) and not terms.has_match(:image_or_style, text))
    }
  }

  claim @judges_as_before(catalog, old self, old catalog)

  document.check_depth(depth)
  encoding.check_document(inner.body)

  references = match inner.kind {
    :page => page.references(inner.body, @address, edit allowance)
    :style => css.references(inner.body, @address, edit allowance)
  }

  edits = @edits_for(edit catalog, edit allowance, references, depth)
  if edits.is_empty() { return none }

  var text = lazy_bytes.base64(splice.apply(inner.body, edits))
  text.prepend(each.escape(inner.header()))
  text
}
