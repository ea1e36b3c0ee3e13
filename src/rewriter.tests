import codec
import html
import random { Rng }
import ./helpers { in_srcdoc }
import ./outcomes { Outcome, outputs_of, reply_to, rewrite, rewritten_page }
import ./plain_css
import ./soups { css_pieces, page_pieces, sheet, soup }

test "a style sheet is rewritten, whatever the size of its chunks" {
  outcome = rewrite(:style, sheet, each(1..=sheet.size))
  lost = "/w/19700101000100/http://s/lost"
  expect outcome.document.utf8_lossy()
    == `@import "/w/19700101000001/http://s/saved#a"; /* url(x) */ b { c: image-set("`
      + lost
      + `" 1x, url( '`
      + lost
      + `' )) }`
  expect outcome.missing == ["http://s/lost"]
}

const sample_page = `<!DOCTYPE html><base href=/><style>@import 'saved'</style><!-- <img src=x> -->`
  + `<a href='saved#a&amp;b'><a href="?a&b"><a href="HTTP://t"><img src="HTTP://t/a&amp;b"> <`

test "a page is rewritten, whatever the size of its chunks" {
  outcome = rewrite(:page, sample_page, each(1..=sample_page.size))
  expect outcome.document.utf8_lossy()
    == `<!DOCTYPE html><base href=/w/19700101000100/http://s/>`
      + `<style>@import '/w/19700101000001/http://s/saved'</style><!-- <img src=x> -->`
      + `<a href='/w/19700101000001/http://s/saved#a&amp;b'><a href="http://s/?a&amp;b">`
      + `<a href="HTTP://t"><img src="/w/19700101000100/http://t/a&amp;b"> <`
  expect outcome.missing == ["http://s/?a&b", "http://t/", "http://t/a&b"]
}

test "a page in srcdoc is rewritten in place, and has a base of its own" {
  expect rewritten_page(
    `<iframe srcdoc="<base href=/a/>&lt;img src=b&amp;amp;c>"></iframe><a href=d>`
  )
    == `<iframe srcdoc="<base href=/w/19700101000100/http://s/a/>`
      + `&lt;img src=/w/19700101000100/http://s/a/b&amp;amp;c>"></iframe><a href=http://s/d>`
}

test "an escape that's partly outside a reference is kept whole" {
  // This one stands for the attribute's = and then a combining mark, which begins its value.
  expect rewritten_page(`<iframe srcdoc="<img src&bne;a>">`)
    == `<iframe srcdoc="<img src&bne;/w/19700101000100/http://s/%E2%83%A5a>">`
}

test "a new link doesn't run into the escape before it" {
  expect rewritten_page(`<iframe srcdoc="<a href=&quot/b&quot>">`)
    == `<iframe srcdoc="<a href=&quot;http://s/b&quot>">`
}

test "a new data: URL doesn't run into a CSS escape before it" {
  expect rewrite(:style, `@import "\20\64 ata:text/css,url(saved)"`).document.utf8_lossy()
    == "@import \"data:text/css;base64,{codec.base64("url(/w/19700101000001/http://s/saved)")}\""
}

test "a style sheet or a page in a data: URL is rewritten" {
  encoded = each(",url(http://s/s%61ved)", "; BASE64 ,{codec.base64("url(http://s/saved)")}")
  expected = codec.base64("url(/w/19700101000001/http://s/saved)")
  expect rewritten_page("<link rel=stylesheet href='Data:text/css; charset=utf-8{encoded}#a'>")
    == "<link rel=stylesheet href='data:text/css;charset=utf-8;base64,{expected}#a'>"
  expect rewrite(:page, `<embed src="data:text/html,<img src=//t>">`).missing == ["http://t/"]
}

test "SVG in a data: URL is rewritten under each type that a browser shows it for" {
  media_type = each("image/svg+xml", "application/xhtml+xml", "text/xml", "application/xml")
  source = "<iframe src='data:{media_type},<svg><image href=\"http://live/\"/></svg>'>"
  expected = codec.base64(`<svg><image href="/w/19700101000100/http://live/"/></svg>`)
  expect rewritten_page(source) == "<iframe src='data:{media_type};base64,{expected}'>"
}

test "a data: URL that loads nothing is left alone" {
  source = each(
    `<img src="data:image/svg+xml,<svg xmlns='http://www.w3.org/2000/svg' fill='url(%23a)'/>">`,
    `<img src="data:text/plain,url(a)"><img src="data:text/css;base64,!"><img src=data:text/css>`,
  )
  expect rewritten_page(source) == source
}

test "a data: URL in an ordinary link is left alone" {
  source = `<a href="data:text/html,<img src=http://live/i.gif>">`
  expect rewrite(:page, source) == Outcome { document: copy source.bytes, missing: [] }
}

// Escapes the quotes and some other bytes, mostly without a semicolon.
fn loosely_escaped(edit rng: Rng, source: Str) -> Text {
  source.bytes
    .map(c => match rng.below(4) {
      0 => "&#{Int(c)};"
      _ if c.is_letter() or c.is_digit() => "{Char(c)}"
      1 if c is '"' | ' ' => "&#x{Int(c).hex(2)}"
      else => "&#{Int(c)}"
    })
    .join("")
}

test "a rewritten srcdoc decodes to its page, rewritten" (seed: u64) {
  var rng = random.new(seed)
  var inner: Text = each(
    `<a href="/b">`,
    `<a href=" ftp:b">`,
    `<p style='a:url("/b")'>`,
    `<embed src="data:text/css,url(a)">`,
  )
  for _ in 0..2 {
    value = loosely_escaped(edit rng, inner)
    inner = "<iframe srcdoc='{value}'>"
    expect html.unescape_attribute(rewritten_page(inner))
      == "<iframe srcdoc='{rewritten_page(html.unescape_attribute(value))}'>"
  }
}

test "chunks make no difference to any style sheet" (choices: List<u8>) {
  document = soup(css_pieces, choices)
  expect rewrite(:style, document, each(1, 3)) == rewrite(:style, document)
}

test "a style sheet keeps its other bytes and fragments, and loads nothing live" (
  choices: List<u8>,
) {
  document = soup(css_pieces, choices)
  outcome = rewrite(:style, document)
  addresses = plain_css.expect_only_archived(document.utf8_lossy(), outcome.document.utf8_lossy())
  uncaptured = addresses.filter_map(address => copy try address.strip_prefix("/w/19700101000100/"))
  expect outcome.missing == Set.of(uncaptured).keys()
}

test "chunks make no difference to any page" (choices: List<u8>) {
  document = soup(page_pieces, choices)
  expect reply_to(:page, document, each(1, 3), Limits {})
    == reply_to(:page, document, 1 << 20, Limits {})
}

type SmallLimit = Int where 1 <= it <= 60

// Expects a document to be the same when it's returned a little at a time, and each output to be
// less than `slack` past the limit.
fn expect_gradual(kind: Kind, source: [u8], chunk_size: Int, output_size: OutputSize, slack: Size) {
  (outputs, missing) = outputs_of(kind, source, chunk_size, Limits { output_size })
  expect outputs.all(output => output.size < output_size + slack)
  expect (Outcome { document: outputs.flat_map(output => copy output), missing })
    == rewrite(kind, source)
}

test "however many tokens are waiting, they're returned a few at a time" (
  comment_size: u8,
  count: u8,
  output_size: SmallLimit,
) {
  (kind, comment, token): (Kind, Str, Str) = each(
    (:page, "<!--_-->", "<img src=a>"),
    (:page, "<script>_</script>", "<embed src=data:text/css,url(a)>"),
    (:style, "/*_*/", "url(a)"),
  )
  long = comment.replace("_", "c".repeat(4 * Int(comment_size)))
  source = long + token.repeat(count)
  expect_gradual(kind, source, each(1, 300, 1 << 20), output_size, long.size + 100)
}

test "however a token's links grow, it's returned a little at a time" (
  layers: List<Bool>,
  count: u8,
  output_size: SmallLimit,
) {
  var source = "<img srcset='{"?&&, ".repeat(count)}'>"
  for is_srcdoc in layers.first_items(3) {
    source = if is_srcdoc {
      in_srcdoc(source)
    } else {
      "<embed src=data:text/html;base64,{codec.base64(source)}>"
    }
  }

  expect_gradual(:page, source, 1 << 20, output_size, 1000)
}

test "chunks make no difference to what's refused" (
  kind: Kind,
  choices: List<u8>,
  size: SmallLimit,
) {
  document = soup(if kind is :page { page_pieces } else { css_pieces }, choices)
  limits = each(Limits { token_size: size }, Limits { reference_count: 1, address_size: size })
  expect reply_to(kind, document, each(1, 7), limits) == reply_to(kind, document, 1 << 20, limits)
}

// The library's tokenizer stands in for a browser here.
test "a page keeps its tags, text and fragments, and loads nothing live" (choices: List<u8>) {
  document = concat([each("", "<svg><style>"), soup(page_pieces, choices)])
  if has_cdata_after_svg_title(document) { return }

  outcome = rewrite(:page, document) catch :split_style {
    expect document.cut_bytes("<svg>").1?.cut_bytes("<style>").1?.has('<') == true
    return
  }

  (before, after) = (tokens_of(document), tokens_of(outcome.document))
  expect after.size == before.size

  // The text of each style element, before and after, by the position of its start tag.
  var sheets = Map<Int, (Text, Text)>(), open = List<(Int, html.Tag)>()
  for at, token in before {
    if token is :end("svg") and has_html_in_svg_title(open) { return }
    match (token, after[at]) {
      (:start(old_tag), :start(tag)) => expect_same_but_archived(old_tag, tag)
      (:text(old_text), :text(text))
          if open.last() is some((start, tag)) and tag.name == "style" => {
        edit texts = sheets.get_or_insert(start, ("", ""))
        texts.0 += old_text
        texts.1 += text
      }
      else => expect after[at] == token
    }

    follow(edit open, at, token)
  }

  for _, (old_text, text) in sheets { _ = plain_css.expect_only_archived(old_text, text) }
}

// Keeps the list of open elements, for the few that `page_pieces` can make.
fn follow(edit open: List<(Int, html.Tag)>, at: Int, token: html.Token) {
  if token is :start(tag) {
    while not tag.foreign
        and open.last() is some((_, last))
        and last.foreign
        and last.name != "title" {
      _ = open.pop()
    }

    is_empty = if tag.foreign { tag.is_self_closing } else { html.is_void(tag.name) }
    if not is_empty { open.push((at, tag)) }
  }

  if token is :end(name) and open.find_last_where(each => each.1.name == name) is some(closed) {
    open.truncate(closed)
  }
}

// The library may split a run of text anywhere, so this joins it again.
fn tokens_of(document: [u8]) -> List<html.Token> {
  var tokens = List<html.Token>()
  for token in html.tokens(document.utf8_lossy()) {
    if token is :text(more) and tokens.last() is some(:text(text)) {
      tokens[tokens.size - 1] = :text(text + more)
    } else {
      tokens.push(token)
    }
  }

  tokens
}

// The library doesn't track the HTML elements in an SVG title, so unlike the standard it reads
// CDATA inside those. page.tests has these cases.
fn has_cdata_after_svg_title(document: [u8]) -> Bool {
  after_title = document.cut_bytes("<svg>").1?.cut_bytes("<title>").1 else return false
  after_title.contains("<![CDATA[")
}

// For the same reason, it lets an </svg> close those, where the standard ignores that tag.
fn has_html_in_svg_title(open: [(Int, html.Tag)]) -> Bool {
  title = open.find_last_where(each => each.1.foreign and each.1.name == "title") else return false
  open[title..].any(each => not each.1.foreign and each.1.name != "svg")
}

fn expect_same_but_archived(old_tag: html.Tag, tag: html.Tag) {
  expect tag.name == old_tag.name and tag.attributes.size == old_tag.attributes.size
  for at, (old_name, old_value) in old_tag.attributes {
    (name, value) = tag.attributes[at]
    expect name == old_name
    if name == "style" {
      _ = plain_css.expect_only_archived(old_value, value)
      continue
    }

    expect value.cut('#').1 == old_value.cut('#').1
    if name != "href" and name != "src" { expect value == old_value }

    is_loaded = name == "src"
      or (name == "href"
        and (tag.name == "base" or tag.get("rel") == "stylesheet" and tag.name == "link"))
    address = value.cut('#').0.trim()
    if is_loaded { expect address.is_empty() or address.starts_with("/w/") }
  }
}
