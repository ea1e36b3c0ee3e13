import ./helpers { address_of }

data Outcome { document: List<u8>, missing: List<Text> }

// Rewrites a document of 1970-01-01 00:01:00, for which only http://s/saved has been captured.
fn rewrite(input: [u8], chunk_size: Int = 1 << 20, limits: Limits = Limits {}) -> Outcome {
  var catalog = Catalog.new(), document = List<u8>()
  catalog.add("http://s/saved", 1)
  var rewriter = Rewriter(address_of("http://s/here"), Linker("/w/", 60), limits)
  for chunk in input.chunks(chunk_size) { document.append(rewriter.feed(edit catalog, chunk)) }
  document.append(rewriter.finish(edit catalog))
  Outcome { document, missing: rewriter.linker.missing.keys() }
}

const sheet = `@import "saved#a"; /* url(x) */ b { c: image-set("lost" 1x, url( 'l\6f st' )) }`

test "a style sheet is rewritten, whatever the size of its chunks" {
  outcome = rewrite(sheet, each(1..=sheet.size))
  lost = "/w/19700101000100/http://s/lost"
  expect outcome.document.utf8_lossy()
    == `@import "/w/19700101000001/http://s/saved#a"; /* url(x) */ b { c: image-set("`
      + lost
      + `" 1x, url( '`
      + lost
      + `' )) }`
  expect outcome.missing == ["http://s/lost"]
}

test "bytes that aren't UTF-8 pass through" {
  around: List<u8> = ['/', '*', 0xE9, 0, 0xFF, '*', '/', '\r']
  expect rewrite(concat([around, "url(saved)", around])).document
    == concat([around, "url(/w/19700101000001/http://s/saved)", around])
}

test "UTF-16 is refused" {
  document: [u8] =
    each([0xFF, 0xFE, 'a', 0], [0xFE, 0xFF, 0, 'a'], ['a', 0, 'b', 0], [0, 'a', 0, 'b'])
  expect rewrite(document, each(1, 4)) fails Refusal.utf_16
}

test "the limits are on one token and on distinct addresses" {
  limits = Limits { token_size: 1000, missing_count: 2 }
  size = each(1, 7, 500)
  expect rewrite("/*{"a".repeat(996)}*/".repeat(3), size, limits).document.size == 3000
  expect rewrite("/*{"a".repeat(999)}", size, limits) fails Refusal.token_too_large
  expect rewrite("url(a) url(b) url(a)", size, limits).missing.size == 2
  expect rewrite("url(a) url(b) url(c)", size, limits) fails Refusal.too_many_missing
}

const css_pieces: [Str] = [
  "url(", "url(", ")", "(", "\"", "'", "/*", "*/", "/", "\\", "\\75 ", "rl(", "@import",
  "@namespace", "image-set(", "saved", "lost", "#", " ", "\r", "\n", ";", "http://live/",
]

fn soup(pieces: [Str], choices: [u8]) -> List<u8> {
  choices.flat_map(choice => copy pieces[choice % pieces.size].bytes)
}

test "chunks make no difference to any style sheet" (choices: List<u8>) {
  document = soup(css_pieces, choices)
  expect rewrite(document, each(1, 3)) == rewrite(document)
}
