// Runs the rewriter on a whole document, and returns what came of it.
import ./catalog { Catalog }
import ./document { Kind, Refusal }
import ./helpers
import ./rewriter { Limits }
import ./timestamp { one_second }

pub data Outcome { document: List<u8>, missing: List<Text> }

pub type Reply = rewritten(Outcome) | refused(Refusal)

// Rewrites a document of 1970-01-01 00:01:00, for which only http://s/saved has been captured.
// Returns each output that the rewriter gave, and the missing addresses.
pub fn outputs_of(
  kind: Kind,
  input: [u8],
  chunk_size: Int,
  limits: Limits,
) -> (List<List<u8>>, List<Text>) {
  var catalog = Catalog.new()
  catalog.add("http://s/saved", one_second)
  var rewriter = helpers.rewriter_of(kind, "http://s/here", catalog, limits)
  outputs = helpers.run(edit rewriter, edit catalog, input, chunk_size)
  (outputs, rewriter.missing().keys())
}

pub fn rewrite(
  kind: Kind,
  input: [u8],
  chunk_size: Int = 1 << 20,
  limits: Limits = Limits {},
) -> Outcome {
  (outputs, missing) = outputs_of(kind, input, chunk_size, limits)
  Outcome { document: outputs.flat_map(output => copy output), missing }
}

pub fn rewritten_page(source: Str) -> Text { rewrite(:page, source).document.utf8_lossy() }

pub fn reply_to(kind: Kind, input: [u8], chunk_size: Int, limits: Limits) -> Reply {
  :rewritten(rewrite(kind, input, chunk_size, limits) catch refusal { return :refused(refusal) })
}

// Why a document is refused, or "" if it isn't.
pub fn refusal_of(kind: Kind, input: [u8], chunk_size: Int, limits: Limits = Limits {}) -> Text {
  if reply_to(kind, input, chunk_size, limits) is :refused(refusal) { refusal.message } else { "" }
}
