// Rewrites one document as it arrives. It only holds back a token that isn't finished yet, and
// only holds the references of one token at a time.
import tasks
import ./address { Address }
import ./catalog { Catalog }
import ./css
import ./data_url { DataUrl }
import ./document { Kind, Refusal }
import ./encoding { Watcher }
import ./lazy_bytes { LazyBytes }
import ./linker { Linker, Terms }
import ./page
import ./piece { Piece }
import ./reference { Allowance, Reference, Target }
import ./scanner { Scanned, Scanner }
import ./splice { Edit }

type OutputSize = Size where it > 0

pub data Limits {
  token_size: Size = 32 << 20,
  missing_size: Size = 64 << 20,
  reference_count: Size = 1_000_000,    // in one token
  address_size: Size = 64 << 20,        // of one token's references, counting repeats
  output_size: OutputSize = 256 << 10,  // how much is gathered before it's returned
}

fn Limits.allowance(self) -> Allowance {
  Allowance { count: @reference_count, address_size: @address_size }
}

pub type Rewriter {
  pub readonly linker: Linker,
  address: Address,
  limits: Limits,
  scanner: Scanner,
  allowance: Allowance,       // what's left for the latest token
  buffer: List<u8> = [],      // the latest input
  passed_size: Size = 0,      // how much of that has been passed on
  unfinished_size: Size = 0,  // how much of the rest is known to be one token
  encoding: Watcher = Watcher.new(),
  is_finished: Bool = false,
  unread: LazyBytes = LazyBytes.new(),              // what has been passed on, but not yet returned
  pieces: ProofOnly<List<Piece>> = proof_only([]),  // all that has been passed on
}
  claim @passed_size <= @buffer.size

// The input that hasn't been passed on.
fn Rewriter.held(self) -> [u8] { @buffer[@passed_size..] }

// All the bytes that it has been given, and what those that it has passed on are rewritten to.
pub spec fn Rewriter.input(self) -> [u8] { @pieces.flat_map(each => each.source) + @held() }
spec fn Rewriter.rewritten(self) -> [u8] { @pieces.flat_map(each => each.output()) }

// Whether `output` is all that it has returned.
pub spec fn Rewriter.has_returned(self, output: [u8]) -> Bool {
  output + @unread.bytes() == @rewritten()
}

// Whether each reference so far has gone to its destination, nothing else has changed, and the
// missing list is right.
pub spec fn Rewriter.is_right(self, terms: Terms) -> Bool {
  piece.are_right(@pieces, @linker.missing, terms)
}

// Whether it's still right after a call, if it was right `before` by the captures in `catalog`.
pub spec fn Rewriter.follows(self, before: Rewriter, catalog: Catalog) -> Bool {
  every terms: Terms {
    if before.is_right(terms) and before.linker.terms(catalog).is_same_as(terms) {
      @is_right(terms)
    }
  }
}

pub spec fn Rewriter.has_passed_everything_on(self) -> Bool {
  @held().is_empty() and @unread.bytes().is_empty()
}

pub fn Rewriter.new(
  kind: Kind,
  take address: Address,
  take linker: Linker,
  limits: Limits = Limits {},
) -> Rewriter {
  claim result.input().is_empty() and result.has_returned([])
  claim identical(result.linker, old linker)
  claim if (old linker).missing.is_empty() {
    every terms: Terms { result.is_right(terms) }
  }

  scanner = Scanner(kind, address)
  Rewriter { linker, address, limits, scanner, allowance: limits.allowance() }
}

// Takes the next bytes of the document.
pub fn Rewriter.feed(edit self, edit catalog: Catalog, bytes: [u8]) fails Refusal {
  claim if succeeds { @input() == old @input() + bytes }
  claim if succeeds {
    every earlier: List<u8> { @has_returned(earlier) == (old self).has_returned(earlier) }
  }

  claim if succeeds { @follows(old self, old catalog) }
  claim if succeeds {
    @linker.terms(catalog).is_same_as(old @linker.terms(catalog))
  }

  fault = @encoding.find_fault(bytes)
  @buffer.remove_range(0, @passed_size)
  @passed_size = 0
  @buffer.extend(bytes[..fault?.at else bytes.size])
  refusal = fault?.refusal else return

  // What's before the fault is scanned first, since smaller chunks would reach any other in it.
  while @held().size > @unfinished_size { _ = @pass_on(edit catalog, false) }
  fail refusal
}

// Returns the next bytes of the rewritten document, or none if there are no more yet. `is_last`
// says that all of the document has been fed. A few bytes can become gigabytes, so send each output
// on before asking for another.
pub fn Rewriter.next_output(edit self, edit catalog: Catalog, is_last: Bool) -> List<u8>?
    fails Refusal {
  claim if succeeds { @input() == old @input() }
  claim if succeeds {
    every earlier: List<u8> {
      if (old self).has_returned(earlier) { @has_returned(earlier + (result else [])) }
    }
  }

  claim if succeeds { @follows(old self, old catalog) }
  claim if succeeds {
    @linker.terms(catalog).is_same_as(old @linker.terms(catalog))
  }

  claim if succeeds and is_last and result is none { @has_passed_everything_on() }

  var output = List<u8>()
  loop {
    // However many scans it takes, each byte is either held or passed on.
    invariant @input() == old @input()
    invariant every earlier: List<u8> {
      if (old self).has_returned(earlier) { @has_returned(earlier + output) }
    }

    invariant @follows(old self, old catalog)
    invariant @linker.terms(catalog).is_same_as(old @linker.terms(catalog))

    @unread.read_into(edit output, @limits.output_size)
    if output.size >= @limits.output_size or not @is_worth_scanning(is_last) { break }
    @unread = @pass_on(edit catalog, is_last)
  }

  if output.is_empty() { none } else { output }
}

// A long token is only scanned again once it has doubled, or small chunks would take quadratic
// time.
fn Rewriter.is_worth_scanning(self, is_last: Bool) -> Bool {
  size = @held().size
  if is_last { return size > 0 or not @is_finished }
  if not @encoding.has_judged_start() { return false }
  size > @unfinished_size
    and (size > @limits.token_size or @unfinished_size <= 256 or size >= 2 * @unfinished_size)
}

// Returns the next tokens that are held, rewritten. Only the last of them has references.
fn Rewriter.pass_on(edit self, edit catalog: Catalog, is_last: Bool) -> LazyBytes fails Refusal {
  claim if succeeds {
    @input() == old @input() and @rewritten() == old @rewritten() + result.bytes()
  }

  claim if succeeds { @follows(old self, old catalog) }
  claim if succeeds {
    @linker.terms(catalog).is_same_as(old @linker.terms(catalog))
  }

  // The piece has all the references that the scanner found.
  claim if succeeds {
    @pieces.last() is some(added)
      and @pieces == old @pieces + [added]
      and last Scanner.scan returned scanned
      and added.references == scanned.references
  }

  // Their fragments are left where they were in the document's own bytes.
  claim if succeeds and @pieces.last() is some(added) {
    reference.end_at_fragments(added.references, old @held())
  }

  // A scan never sees more than one byte past the limit. Otherwise a token that's too large would
  // get through whenever a chunk happened to hold its end.
  size = min(@held().size, @limits.token_size + 1)
  spec terms = @linker.terms(catalog)
  Scanned { settled, references, refusal } = @scanner.scan(
    @buffer[@passed_size..@passed_size + size],
    is_last,
    @address,
    @limits.allowance(),
    edit @allowance,
  )
  edits = @edits_for(edit catalog, references, 0)

  // This comes second, since smaller chunks would reach a fault in the earlier references first.
  if refusal is some(reason) { fail reason }

  source = @held()[..settled]
  spec next = Piece { source, references, edits }
  output = splice.apply(source, edits)

  // The edits were made by this call's catalog, which may be sorted differently from another's.
  prove every other: Terms {
    if (old self).is_right(other) and terms.is_same_as(other) {
      piece.are_right(@pieces + [next], @linker.missing, other)
    }
  } by {
    piece.same_terms_agree(@pieces, old @linker.missing, other, terms)
    piece.one_more_piece(@pieces, old @linker.missing, next, @linker.missing, terms)
    piece.same_terms_agree(@pieces + [next], @linker.missing, terms, other)
  }

  @pieces = proof_only(@pieces + [next])
  @passed_size += settled
  @unfinished_size = if references.is_empty() { size - settled } else { 0 }
  @is_finished = is_last and references.is_empty()
  if @unfinished_size > @limits.token_size { fail Refusal.token_too_large }
  output
}

// `depth` counts the data: URLs that the references are inside.
fn Rewriter.edits_for(
  edit self,
  edit catalog: Catalog,
  references: [Reference],
  depth: Size,
) -> List<Edit> {
  spec terms = old @linker.terms(catalog)
  claim if succeeds { piece.are_edits_for(result, references, terms) }
  claim if succeeds {
    piece.is_listed(@linker.missing, old @linker.missing, references, terms)
  }

  claim @linker.terms(catalog).is_same_as(terms)
  claim identical(self, Rewriter { ..old self, linker: @linker, allowance: @allowance })

  var edits = List<Edit>()
  for at, each in references {
    invariant piece.are_edits_for(edits, references[..at], terms)
    invariant piece.is_listed(@linker.missing, old @linker.missing, references[..at], terms)

    // Each reference is judged by the same captures, and only the list and the allowance change.
    invariant @linker.terms(catalog).is_same_as(terms)
    invariant identical(self, Rewriter { ..old self, linker: @linker, allowance: @allowance })

    _ = tasks.yield_now()  // so that other callers aren't held up
    proof linker.same_terms_agree(@linker.terms(catalog), terms)
    replacement = match each.subject {
      :place(target) => @rewrite_link(edit catalog, each, target)
      // allow(may-not-terminate): rewrite_data_url refuses a depth over document.max_nesting.
      :document(inner) => @rewrite_data_url(edit catalog, each, inner, depth + 1)
    }

    if @linker.missing_size > @limits.missing_size { fail Refusal.too_many_missing }
    if replacement is some(text) {
      change = Edit { start: each.start, end: each.end, text }
      proof piece.one_more_reference(edits, references[..at], change, each, terms)
      edits.push(change)
    }
  }

  edits
}

// This and the next return what's written in place of `each`, or none if it's left alone.
fn Rewriter.rewrite_link(
  edit self,
  edit catalog: Catalog,
  each: Reference,
  target: Target,
) -> LazyBytes? {
  spec terms = old @linker.terms(catalog)
  claim if succeeds and result is none { linker.is_destination(none, each.role, target, terms) }
  claim if succeeds and result is some(text) {
    any destination: Text {
      linker.is_destination(destination, each.role, target, terms)
        and text.bytes() == each.escaped(destination)
    }
  }

  claim every text: Text {
    @linker.missing.has(text)
      == ((old @linker).missing.has(text) or linker.is_missing(text, each.role, target, terms))
  }

  claim @linker.terms(catalog).is_same_as(terms)
  claim identical(self, Rewriter { ..old self, linker: @linker, allowance: @allowance })

  destination = try @linker.destination(edit catalog, each.role, target)

  // A destination outside the archive is the reference's own address, so it costs nothing more.
  @allowance.spend_on_link(target, destination.size - @linker.prefix_size())
  if each.would_end_comment(destination) { fail Refusal.ends_comment }
  each.escape(destination)
}

fn Rewriter.rewrite_data_url(
  edit self,
  edit catalog: Catalog,
  each: Reference,
  inner: DataUrl,
  depth: Size,
) -> LazyBytes? {
  spec terms = old @linker.terms(catalog)

  // The missing list only grows, and only by addresses that find no capture, at least as images.
  claim if succeeds {
    every text: Text {
      @linker.missing.has(text) == (old @linker).missing.has(text)
        or (@linker.missing.has(text) and not terms.has_match(:image_or_style, text))
    }
  }

  claim @linker.terms(catalog).is_same_as(terms)
  claim identical(self, Rewriter { ..old self, linker: @linker, allowance: @allowance })

  document.check_depth(depth)
  encoding.check_document(inner.body)

  references = match inner.kind {
    :page => page.references(inner.body, @address, edit @allowance)
    :style => css.references(inner.body, @address, edit @allowance)
  }

  edits = @edits_for(edit catalog, references, depth)
  if edits.is_empty() { return none }

  var text = lazy_bytes.base64(splice.apply(inner.body, edits))
  text.prepend(each.escape(inner.header()))
  text
}
