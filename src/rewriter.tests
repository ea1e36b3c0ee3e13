// Whole documents, chunks, escapes and documents inside others. The rewriter_*.tests files have the
// other topics, and samples.tests has generated documents.
import codec
import html
import random { Rng }
import ./helpers { in_srcdoc }
import ./outcomes { Outcome, outputs_of, reply_to, rewrite, rewritten_page }
import ./plain_css
import ./plain_html
import ./soups { css_pieces, page_pieces, sheet, soup }

type SmallLimit = Int where 1 <= it <= 60

const sample_page = `<!DOCTYPE html><base href=/><style>@import 'saved'</style><!-- <img src=x> -->`
  + `<a href='saved#a&amp;b'><a href="?a&b"><a href="HTTP://t"><img src="HTTP://t/a&amp;b"> <`

// Escapes the quotes and some other bytes, mostly without a semicolon.
fn loosely_escaped(edit rng: Rng, source: Str) -> Text {
  source.bytes
    .map(c => match rng.below(4) {
      0 => "&#{Int(c)};"
      _ if c.is_letter() or c.is_digit() => "{Char(c)}"
      1 if c is '"' | ' ' => "&#x{Int(c).hex(2)}"
      else => "&#{Int(c)}"
    })
    .join("")
}

// Expects a document to be the same when it's returned a little at a time, and each output to be
// less than `slack` past the limit.
fn expect_gradual(kind: Kind, source: [u8], chunk_size: Int, output_size: OutputSize, slack: Size) {
  (outputs, missing) = outputs_of(kind, source, chunk_size, Limits { output_size })
  expect outputs.all(output => output.size < output_size + slack)
  expect (Outcome { document: outputs.flat_map(output => copy output), missing })
    == rewrite(kind, source)
}

test "a style sheet is rewritten, whatever the size of its chunks" {
  outcome = rewrite(:style, sheet, each(1..=sheet.size))
  lost = "/w/19700101000100/http://s/lost"
  expect outcome.document.utf8_lossy()
    == `@import "/w/19700101000001/http://s/saved#a"; /* url(x) */ b { c: image-set("`
      + lost
      + `" 1x, url( '`
      + lost
      + `' )) }`
  expect outcome.missing == ["http://s/lost"]
}

test "a page is rewritten, whatever the size of its chunks" {
  outcome = rewrite(:page, sample_page, each(1..=sample_page.size))
  expect outcome.document.utf8_lossy()
    == `<!DOCTYPE html><base href=/w/19700101000100/http://s/>`
      + `<style>@import '/w/19700101000001/http://s/saved'</style><!-- <img src=x> -->`
      + `<a href='/w/19700101000001/http://s/saved#a&amp;b'><a href="http://s/?a&amp;b">`
      + `<a href="HTTP://t"><img src="/w/19700101000100/http://t/a&amp;b"> <`
  expect outcome.missing == ["http://s/?a&b", "http://t/", "http://t/a&b"]
}

test "chunks make no difference to any style sheet" (choices: List<u8>) {
  document = soup(css_pieces, choices)
  expect rewrite(:style, document, each(1, 3)) == rewrite(:style, document)
}

test "chunks make no difference to any page" (choices: List<u8>) {
  document = soup(page_pieces, choices)
  expect reply_to(:page, document, each(1, 3), Limits {})
    == reply_to(:page, document, 1 << 20, Limits {})
}

test "chunks make no difference to what's refused" (
  kind: Kind,
  choices: List<u8>,
  size: SmallLimit,
) {
  document = soup(if kind is :page { page_pieces } else { css_pieces }, choices)
  limits = each(Limits { token_size: size }, Limits { reference_count: 1, address_size: size })
  expect reply_to(kind, document, each(1, 7), limits) == reply_to(kind, document, 1 << 20, limits)
}

test "a style sheet keeps its other bytes and fragments, and loads nothing live" (
  choices: List<u8>,
) {
  document = soup(css_pieces, choices)
  outcome = rewrite(:style, document)
  addresses = plain_css.expect_only_archived(document.utf8_lossy(), outcome.document.utf8_lossy())
  uncaptured = addresses.filter_map(address => copy try address.strip_prefix("/w/19700101000100/"))
  expect outcome.missing == Set.of(uncaptured).keys()
}

test "a page keeps its tags, text and fragments, and loads nothing live" (choices: List<u8>) {
  document = concat([each("", "<svg><style>"), soup(page_pieces, choices)])
  if plain_html.has_cdata_after_svg_title(document) { return }

  outcome = rewrite(:page, document) catch :split_style {
    expect document.cut_bytes("<svg>").1?.cut_bytes("<style>").1?.has('<') == true
    return
  }

  plain_html.expect_only_archived(document, outcome.document)
}

test "a page in srcdoc is rewritten in place, and has a base of its own" {
  expect rewritten_page(
    `<iframe srcdoc="<base href=/a/>&lt;img src=b&amp;amp;c>"></iframe><a href=d>`
  )
    == `<iframe srcdoc="<base href=/w/19700101000100/http://s/a/>`
      + `&lt;img src=/w/19700101000100/http://s/a/b&amp;amp;c>"></iframe><a href=http://s/d>`
}

test "a rewritten srcdoc decodes to its page, rewritten" (seed: u64) {
  var rng = random.new(seed)
  var inner: Text = each(
    `<a href="/b">`,
    `<a href=" ftp:b">`,
    `<p style='a:url("/b")'>`,
    `<embed src="data:text/css,url(a)">`,
  )
  for _ in 0..2 {
    value = loosely_escaped(edit rng, inner)
    inner = "<iframe srcdoc='{value}'>"
    expect html.unescape_attribute(rewritten_page(inner))
      == "<iframe srcdoc='{rewritten_page(html.unescape_attribute(value))}'>"
  }
}

test "an escape that's partly outside a reference is kept whole" {
  // This one stands for the attribute's = and then a combining mark, which begins its value.
  expect rewritten_page(`<iframe srcdoc="<img src&bne;a>">`)
    == `<iframe srcdoc="<img src&bne;/w/19700101000100/http://s/%E2%83%A5a>">`
}

test "a new link doesn't run into the escape before it" {
  expect rewritten_page(`<iframe srcdoc="<a href=&quot/b&quot>">`)
    == `<iframe srcdoc="<a href=&quot;http://s/b&quot>">`
}

test "a new data: URL doesn't run into a CSS escape before it" {
  expect rewrite(:style, `@import "\20\64 ata:text/css,url(saved)"`).document.utf8_lossy()
    == "@import \"data:text/css;base64,{codec.base64("url(/w/19700101000001/http://s/saved)")}\""
}

test "a style sheet or a page in a data: URL is rewritten" {
  encoded = each(",url(http://s/s%61ved)", "; BASE64 ,{codec.base64("url(http://s/saved)")}")
  expected = codec.base64("url(/w/19700101000001/http://s/saved)")
  expect rewritten_page("<link rel=stylesheet href='Data:text/css; charset=utf-8{encoded}#a'>")
    == "<link rel=stylesheet href='data:text/css;charset=utf-8;base64,{expected}#a'>"
  expect rewrite(:page, `<embed src="data:text/html,<img src=//t>">`).missing == ["http://t/"]
}

test "SVG in a data: URL is rewritten under each type that a browser shows it for" {
  media_type = each("image/svg+xml", "application/xhtml+xml", "text/xml", "application/xml")
  source = "<iframe src='data:{media_type},<svg><image href=\"http://live/\"/></svg>'>"
  expected = codec.base64(`<svg><image href="/w/19700101000100/http://live/"/></svg>`)
  expect rewritten_page(source) == "<iframe src='data:{media_type};base64,{expected}'>"
}

test "a data: URL that loads nothing is left alone" {
  source = each(
    `<img src="data:image/svg+xml,<svg xmlns='http://www.w3.org/2000/svg' fill='url(%23a)'/>">`,
    `<img src="data:text/plain,url(a)"><img src="data:text/css;base64,!"><img src=data:text/css>`,
  )
  expect rewritten_page(source) == source
}

test "a data: URL in an ordinary link is left alone" {
  source = `<a href="data:text/html,<img src=http://live/i.gif>">`
  expect rewrite(:page, source) == Outcome { document: copy source.bytes, missing: [] }
}

test "however many tokens are waiting, they're returned a few at a time" (
  comment_size: u8,
  count: u8,
  output_size: SmallLimit,
) {
  (kind, comment, token): (Kind, Str, Str) = each(
    (:page, "<!--_-->", "<img src=a>"),
    (:page, "<script>_</script>", "<embed src=data:text/css,url(a)>"),
    (:style, "/*_*/", "url(a)"),
  )
  long = comment.replace("_", "c".repeat(4 * Int(comment_size)))
  source = long + token.repeat(count)
  expect_gradual(kind, source, each(1, 300, 1 << 20), output_size, long.size + 100)
}

test "however a token's links grow, it's returned a little at a time" (
  layers: List<Bool>,
  count: u8,
  output_size: SmallLimit,
) {
  var source = "<img srcset='{"?&&, ".repeat(count)}'>"
  for is_srcdoc in layers.first_items(3) {
    source = if is_srcdoc {
      in_srcdoc(source)
    } else {
      "<embed src=data:text/html;base64,{codec.base64(source)}>"
    }
  }

  expect_gradual(:page, source, 1 << 20, output_size, 1000)
}
