// Rewrites one document as it arrives. It only holds back a token that isn't finished yet, and
// only holds the references of one token at a time. Bytes wait in the backlog, the scanner finds
// the references in them, and the editor says what those become.
import ./address { Address }
import ./backlog { Backlog }
import ./catalog { Catalog }
import ./document { Kind, Refusal }
import ./editor { Editor }
import ./encoding { Watcher }
import ./lazy_bytes { LazyBytes }
import ./linker { Linker, Terms }
import ./piece { Piece }
import ./reference { Allowance }
import ./scanner { Scanned, Scanner }
import ./splice

type OutputSize = Size where it > 0

pub data Limits {
  token_size: Size = 32 << 20,
  missing_size: Size = 64 << 20,
  reference_count: Size = 1_000_000,    // in one token
  address_size: Size = 64 << 20,        // of one token's references, counting repeats
  output_size: OutputSize = 256 << 10,  // how much is gathered before it's returned
}

pub type Rewriter {
  encoding: Watcher = Watcher.new(),
  backlog: Backlog,
  scanner: Scanner,
  editor: Editor,
  full_allowance: Allowance,  // what each token begins with
  allowance: Allowance,       // what's left for the latest token
  output_size: OutputSize,
  is_finished: Bool = false,                        // The scanner has been told of the end.
  unread: LazyBytes = LazyBytes.new(),              // what has been passed on, but not yet returned
  pieces: ProofOnly<List<Piece>> = proof_only([]),  // all that has been passed on
}

// The addresses that have found no capture so far, in the order that they were first seen.
pub fn Rewriter.missing(self) -> read Set<Text> { @editor.linker.missing }

pub spec fn Rewriter.terms(self, catalog: Catalog) -> Terms { @editor.linker.terms(catalog) }

// All the bytes that it has been given, and what those that it has passed on are rewritten to.
pub spec fn Rewriter.input(self) -> [u8] {
  @pieces.flat_map(each => each.source) + @backlog.bytes()
}

spec fn Rewriter.rewritten(self) -> [u8] { @pieces.flat_map(each => each.output()) }

// Whether `output` is all that it has returned.
pub spec fn Rewriter.has_returned(self, output: [u8]) -> Bool {
  output + @unread.bytes() == @rewritten()
}

// Whether each reference so far has gone to its destination, nothing else has changed, and the
// missing list is right.
pub spec fn Rewriter.is_right(self, terms: Terms) -> Bool {
  piece.are_right(@pieces, @missing(), terms)
}

// Whether it still judges references by the same terms after a call, and is still right if it was
// right `before`.
pub spec fn Rewriter.follows(
  self,
  catalog: Catalog,
  before: Rewriter,
  catalog_before: Catalog,
) -> Bool {
  @terms(catalog).is_same_as(before.terms(catalog_before)) and every terms: Terms {
    if before.is_right(terms) and before.terms(catalog_before).is_same_as(terms) {
      @is_right(terms)
    }
  }
}

pub spec fn Rewriter.has_passed_everything_on(self) -> Bool {
  @backlog.bytes().is_empty() and @unread.bytes().is_empty()
}

pub fn Rewriter.new(
  kind: Kind,
  take address: Address,
  take linker: Linker,
  limits: Limits = Limits {},
) -> Rewriter {
  claim result.input().is_empty() and result.has_returned([])
  claim identical(result.editor.linker, old linker)
  claim if (old linker).missing.is_empty() {
    every terms: Terms { result.is_right(terms) }
  }

  allowance = Allowance { count: limits.reference_count, address_size: limits.address_size }
  Rewriter {
    backlog: Backlog(limits.token_size),
    scanner: Scanner(kind, address),
    editor: Editor { linker, address, max_missing_size: limits.missing_size },
    full_allowance: allowance,
    allowance,
    output_size: limits.output_size,
  }
}

// Takes the next bytes of the document.
pub fn Rewriter.feed(edit self, edit catalog: Catalog, bytes: [u8]) fails Refusal {
  claim if succeeds { @input() == old @input() + bytes }
  claim if succeeds {
    every earlier: List<u8> { @has_returned(earlier) == (old self).has_returned(earlier) }
  }

  claim if succeeds { @follows(catalog, old self, old catalog) }

  fault = @encoding.find_fault(bytes)
  @backlog.add(bytes[..fault?.at else bytes.size])
  refusal = fault?.refusal else return

  // What's before the fault is scanned first, since smaller chunks would reach any other in it.
  while @backlog.has_unscanned() { _ = @pass_on(edit catalog, false) }
  fail refusal
}

// Returns the next bytes of the rewritten document, or none if there are no more yet. `is_last`
// says that all of the document has been fed. A few bytes can become gigabytes, so send each output
// on before asking for another.
pub fn Rewriter.next_output(edit self, edit catalog: Catalog, is_last: Bool) -> List<u8>?
    fails Refusal {
  claim if succeeds { @input() == old @input() }
  claim if succeeds {
    every earlier: List<u8> {
      if (old self).has_returned(earlier) { @has_returned(earlier + (result else [])) }
    }
  }

  claim if succeeds { @follows(catalog, old self, old catalog) }
  claim if succeeds and is_last and result is none { @has_passed_everything_on() }

  var output = List<u8>()
  loop {
    // However many scans it takes, each byte is either held or passed on.
    invariant @input() == old @input()
    invariant every earlier: List<u8> {
      if (old self).has_returned(earlier) { @has_returned(earlier + output) }
    }

    invariant @follows(catalog, old self, old catalog)

    @unread.read_into(edit output, @output_size)
    if output.size >= @output_size or not @is_worth_scanning(is_last) { break }
    @unread = @pass_on(edit catalog, is_last)
  }

  if output.is_empty() { none } else { output }
}

fn Rewriter.is_worth_scanning(self, is_last: Bool) -> Bool {
  if is_last { return not @backlog.bytes().is_empty() or not @is_finished }
  @encoding.has_judged_start() and @backlog.is_worth_scanning()
}

// Returns the next tokens of the backlog, rewritten. Only the last of them has references.
fn Rewriter.pass_on(edit self, edit catalog: Catalog, is_last: Bool) -> LazyBytes fails Refusal {
  claim if succeeds {
    @input() == old @input() and @rewritten() == old @rewritten() + result.bytes()
  }

  claim if succeeds { @follows(catalog, old self, old catalog) }

  // The piece has all the references that the scanner found.
  claim if succeeds {
    @pieces.last() is some(added)
      and @pieces == old @pieces + [added]
      and last Scanner.scan returned scanned
      and added.references == scanned.references
  }

  // Their fragments are left where they were in the document's own bytes.
  claim if succeeds and @pieces.last() is some(added) {
    reference.end_at_fragments(added.references, old @backlog.bytes())
  }

  Scanned { settled, references, refusal } =
    @scanner.scan(@backlog.to_scan(), is_last, @editor.address, @full_allowance, edit @allowance)
  edits = @editor.edits_for(edit catalog, edit @allowance, references)

  // This comes second, since smaller chunks would reach a fault in the earlier references first.
  if refusal is some(reason) { fail reason }

  source = @backlog.bytes()[..settled]
  spec next = Piece { source, references, edits }
  output = splice.apply(source, edits)
  proof piece.stay_right(@pieces, old @missing(), next, @missing(), old @terms(catalog))
  @pieces = proof_only(@pieces + [next])

  // A scan stops at the first token that has references, or else when it runs out of tokens.
  ran_out = references.is_empty()
  @backlog.settle(settled, ran_out)
  @is_finished = is_last and ran_out
  output
}
