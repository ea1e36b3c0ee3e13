// Rewrites one document as it arrives. It only holds back a token that isn't finished yet.
import tasks
import ./address { Address }
import ./catalog { Catalog }
import ./css
import ./data_url { DataUrl }
import ./document { Kind, Refusal }
import ./linker { Linker }
import ./page
import ./piece
import ./reference { Reference }
import ./splice { Edit }

pub data Limits { token_size: Size = 32 << 20, missing_size: Size = 64 << 20 }

type Scanner = page(page.Scanner) | style(css.Scanner)

pub type Rewriter {
  pub readonly linker: Linker,
  address: Address,
  limits: Limits,
  scanner: Scanner,
  held: List<u8> = [],        // the input that hasn't been passed on
  unfinished_size: Size = 0,  // how much of that the last scan left
  has_begun: Bool = false,
}

pub fn Rewriter.new(
  kind: Kind,
  take address: Address,
  take linker: Linker,
  limits: Limits = Limits {},
) -> Rewriter {
  scanner: Scanner = match kind {
    :page => :page(page.Scanner(address))
    :style => :style(css.Scanner())
  }

  Rewriter { linker, address, limits, scanner }
}

// Takes the next bytes of the document, and returns the next bytes of its rewritten form.
pub fn Rewriter.feed(edit self, edit catalog: Catalog, bytes: [u8]) -> List<u8> fails Refusal {
  @held.extend(bytes)

  // A scan never sees more than one byte past the limit. Otherwise a token that's too large would
  // get through whenever a chunk happened to hold its end.
  var output = List<u8>()
  while @is_worth_scanning() {
    size = min(@held.size, @limits.token_size + 1)
    sees_everything = size == @held.size
    output.append(@pass_on(edit catalog, size, false))
    if sees_everything { break }
  }

  output
}

// Returns the rest of the rewritten document.
pub fn Rewriter.finish(edit self, edit catalog: Catalog) -> List<u8> fails Refusal {
  @pass_on(edit catalog, @held.size, true)
}

// A long token is only scanned again once it has doubled, or small chunks would take quadratic
// time.
fn Rewriter.is_worth_scanning(self) -> Bool {
  if not @has_begun and @held.size < 2 { return false }  // It takes two bytes to spot UTF-16.
  @held.size > @limits.token_size or @unfinished_size <= 256 or @held.size >= 2 * @unfinished_size
}

// Scans the first `size` bytes that are held, and returns the tokens that end there, rewritten.
fn Rewriter.pass_on(edit self, edit catalog: Catalog, size: Size, is_last: Bool) -> List<u8>
    fails Refusal {
  if not @has_begun and is_utf_16(@held) { fail Refusal.utf_16 }
  @has_begun = true

  var references = List<Reference>()
  settled = @scanner.scan(@held[..size], is_last, @address, edit references) catch refusal {
    // Smaller chunks would have reached a fault in the earlier references first.
    _ = @edits_for(edit catalog, references, 0)
    fail refusal
  }

  edits = @edits_for(edit catalog, references, 0)
  output = splice.apply(@held[..settled], edits)
  @held.remove_range(0, settled)
  @unfinished_size = size - settled
  if @unfinished_size > @limits.token_size { fail Refusal.token_too_large }
  output
}

// Adds the references in `source` to `found`, and returns how many bytes it has finished with.
fn Scanner.scan(
  edit self,
  source: [u8],
  is_last: Bool,
  address: Address,
  edit found: List<Reference>,
) -> Size {
  match edit self {
    :page(scanner) => scanner.scan(source, is_last, edit found)
    :style(scanner) => scanner.scan(source, is_last, address, edit found)
  }
}

// `depth` counts the data: URLs that the references are inside.
fn Rewriter.edits_for(
  edit self,
  edit catalog: Catalog,
  references: [Reference],
  depth: Size,
) -> List<Edit> {
  spec terms = old @linker.terms(catalog)
  claim if succeeds { piece.are_edits_for(result, references, terms) }
  claim if succeeds {
    piece.is_listed(@linker.missing, old @linker.missing, references, terms)
  }

  claim @linker.terms(catalog).is_same_as(terms)
  claim identical(self, Rewriter { ..old self, linker: @linker })

  var edits = List<Edit>()
  for at, each in references {
    invariant piece.are_edits_for(edits, references[..at], terms)
    invariant piece.is_listed(@linker.missing, old @linker.missing, references[..at], terms)
    invariant @linker.terms(catalog).is_same_as(terms)
    invariant identical(self, Rewriter { ..old self, linker: @linker })

    _ = tasks.yield_now()  // so that other callers aren't held up
    proof linker.same_terms_agree(@linker.terms(catalog), terms)
    replacement = match each.subject {
      :place(target) => @linker.destination(edit catalog, each.role, target)
      // allow(may-not-terminate): rewrite_data_url refuses a depth over document.max_nesting.
      :document(inner) => @rewrite_data_url(edit catalog, inner, depth + 1)
    }

    if @linker.missing_size > @limits.missing_size { fail Refusal.too_many_missing }
    if replacement is some(text) {
      change = Edit { start: each.start, end: each.end, text: each.escape(text) }
      prove piece.is_edit_for(change, each, terms)
      proof piece.one_more_reference(edits, references[..at], change, each, terms)
      edits.push(change)
    } else {
      prove piece.may_be_left_alone(each, terms)
      proof piece.one_more_reference(edits, references[..at], none, each, terms)
    }

    prove references[..at + 1] == references[..at] + [each]
  }

  edits
}

// Returns none if nothing in it changes.
fn Rewriter.rewrite_data_url(
  edit self,
  edit catalog: Catalog,
  inner: DataUrl,
  depth: Size,
) -> Text? {
  spec terms = old @linker.terms(catalog)

  // The missing list only grows, and only by addresses that have no capture.
  claim if succeeds {
    every text: Text {
      @linker.missing.has(text) == (old @linker).missing.has(text)
        or (@linker.missing.has(text) and not terms.catalog.is_captured(text))
    }
  }

  claim @linker.terms(catalog).is_same_as(terms)
  claim identical(self, Rewriter { ..old self, linker: @linker })

  if depth > document.max_nesting { fail Refusal.nested_too_deeply }
  if is_utf_16(inner.body) { fail Refusal.utf_16 }

  references = match inner.kind {
    :page => page.references(inner.body, @address)
    :style => css.references(inner.body, @address)
  }

  edits = @edits_for(edit catalog, references, depth)
  if edits.is_empty() { none } else { inner.with_body(splice.apply(inner.body, edits)) }
}

// Looks for a byte order mark, or for a first character that's ASCII in two bytes.
fn is_utf_16(start: [u8]) -> Bool {
  start is [0xFF, 0xFE, ..] | [0xFE, 0xFF, ..] | [0, 1..=0x7F, ..] | [1..=0x7F, 0, ..]
}
