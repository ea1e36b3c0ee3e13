// Which documents the rewriter refuses for being past a limit, and which fault comes first.
import codec
import ./catalog { Catalog }
import ./document { Kind, Refusal }
import ./helpers { in_srcdoc }
import ./outcomes { refusal_of, reply_to, rewrite }
import ./rewriter { Limits }

test "documents may be nested eight deep" {
  is_srcdoc = each(true, false)
  var source = "<img src=a>"
  for depth in 1..=9 {
    source = if is_srcdoc {
      in_srcdoc(source)
    } else {
      "<iframe src=data:text/html;base64,{codec.base64(source)}>"
    }

    if depth <= 8 { expect rewrite(:page, source).missing == ["http://s/a"] }
  }

  expect rewrite(:page, source) fails Refusal.nested_too_deeply
}

test "the limits are on one token and on distinct addresses" {
  limits = Limits { token_size: 1000, missing_size: 2 * "http://s/a".size }
  size = each(1, 7, 500)
  expect rewrite(:style, "/*{"a".repeat(996)}*/".repeat(3), size, limits).document.size == 3000
  expect rewrite(:style, "/*{"a".repeat(999)}", size, limits) fails Refusal.token_too_large
  expect rewrite(:style, "url(a) url(b) url(a)", size, limits).missing.size == 2
  expect rewrite(:style, "url(a) url(b) url(c)", size, limits) fails Refusal.too_many_missing
}

test "a token that's just over the limit is refused, wherever its chunks end" {
  (kind, source): (Kind, Text) = each(
    (:style, "/*{"a".repeat(30)}*/ b"),
    (:page, "<p title={"a".repeat(30)}>b"),
    (:page, "<script>{"a".repeat(30)}</script>"),
  )
  limits = Limits { token_size: 20 }
  expect rewrite(kind, source, each(1..=source.size), limits) fails Refusal.token_too_large
}

const too_many = "a token has too many references"

// What's written for a reference, and the address that it resolves to, if it has one.
const counted: [(Str, Str)] = [
  ("a", "http://s/a"),
  ("saved#b", "http://s/saved"),
  ("HTTP://t:80/c/../d", "http://t/d"),
  ("http://", ""),
]

// What comes before a token's references, on each side of one, and after them.
const tokens_with_references: [(Str, Str, Str, Str)] = [
  ("<img srcset='", "", ", mailto:a, #a, ", "'>"),
  ("<p style='", "url(", ")", "'>"),
  ("<style>", "@import '", "';", "</style>"),
  ("<svg><set attributeName=href values='", "", ";", "'/></svg>"),
  ("<svg><style>", "url(", ")", "</style></svg>"),
  ("<svg><style>", "<![CDATA[url(", ")]]><g/>", "</style></svg>"),
  ("<iframe srcdoc='", "<a href=", " >", "'></iframe>"),
  ("<noscript>", "<img src=", " >", "</noscript>"),
  ("<noframes>", "<style>url(", ")</style>", "</noframes>"),
  ("<!--[if IE]>", "<noembed><img src=", " ></noembed>", "<![endif]-->"),
]

// Expects each of two such tokens to be within limits of just `count` and `size`, and no less.
fn expect_to_need(kind: Kind, token: [u8], count: Size, size: Size) {
  (source, chunk_size) = (concat([token, token]), each(1, 1 << 20))
  enough = Limits { reference_count: count, address_size: size }
  expect refusal_of(kind, source, chunk_size, enough) == ""
  if count > 0 {
    expect refusal_of(kind, source, chunk_size, Limits { reference_count: count - 1 }) == too_many
  }

  if size > 0 {
    expect refusal_of(kind, source, chunk_size, Limits { address_size: size - 1 }) == too_many
  }
}

test "a token is refused just when its references are past a limit" (choices: List<u8>) {
  (start, before, after, end) = tokens_with_references[each(0..tokens_with_references.size)]
  chosen = choices.first_items(8).map(choice => counted[choice % counted.size])
  token = concat([start, chosen.map(each => "{before}{each.0}{after}").join(""), end])
  expect_to_need(:page, token, chosen.size, chosen.sum(each => each.1.size))
}

test "what's in a data: URL counts toward the token that it's in" (choices: List<u8>) {
  chosen = choices.first_items(8).map(choice => counted[choice % counted.size])
  url = "data:text/css;base64,{codec.base64(chosen.map(each => "url({each.0})").join(""))}"
  (count, size) = (1 + chosen.size, chosen.sum(each => each.1.size))
  match each(0..4) {
    0 => expect_to_need(:style, "url({url})", count, size)
    1 => expect_to_need(:page, "<img src={url} lowsrc={url} style=url({url})>", 3 * count, 3 * size)
    2 => expect_to_need(:page, "<embed src='data:text/html,<img src={url}>'>", 1 + count, size)
    else => {
      token = "<svg><style>url({url})<!---->url({url})</style></svg>"
      expect_to_need(:page, token, 2 * count, 2 * size)
    }
  }
}

test "a base after an SVG style doesn't lengthen the addresses in it" {
  source = "<svg><style>url(a)url(a)</style></svg><base href=/longer/>"
  expect refusal_of(:page, source, 1, Limits { address_size: 2 * "http://s/a".size }) == ""
}

// What's written for a reference, and the longer of its own address and its capture's.
const counted_with_captures: [(Str, Str)] = [
  ("long", "http://s/long?sid=1234"),
  ("long?sid=12345#a", "http://s/long?sid=12345"),
  ("short?sid=1", "http://s/short?sid=1"),
  ("lost", "http://s/lost"),
]

fn is_within(limits: Limits, source: [u8], chunk_size: Int) -> Bool {
  var catalog = Catalog.new(helpers.sameness_of(["without sid"]))
  for address in ["http://s/long?sid=1234", "http://s/short"] { catalog.add(address, 0) }
  var rewriter = helpers.rewriter_of(:page, "http://s/here", catalog, limits)
  _ = helpers.run(edit rewriter, edit catalog, source, chunk_size) catch :too_many_references {
    return false
  }

  true
}

test "a reference counts as the longer of its own address and its capture's" (choices: List<u8>) {
  (start, before, after, end) = tokens_with_references[each(0..tokens_with_references.size)]
  chosen =
    choices.first_items(8).map(choice => counted_with_captures[choice % counted_with_captures.size])
  token = start + chosen.map(each => "{before}{each.0}{after}").join("") + end
  outer = each(token, "<embed src=data:text/html;base64,{codec.base64(token)}>")
  (size, chunk_size) = (chosen.sum(each => each.1.size), each(1, 1 << 20))
  expect is_within(Limits { address_size: size }, outer + outer, chunk_size)
  if size > 0 {
    expect not is_within(Limits { address_size: size - 1 }, outer, chunk_size)
  }
}

test "a document with two faults is refused for the first, whatever the size of its chunks" {
  var too_deep = ""
  for _ in 0..9 { too_deep = in_srcdoc(too_deep) }
  faults: [(Text, Refusal)] = [
    ("<img src=a>", :too_many_missing),
    ("<embed src=data:text/html,a%00>", :utf_16),
    ("\u{1b}$B", :iso_2022_jp),
    ("<embed src=data:text/css,%95%5C>", :doubtful_backslash),
    (too_deep, :nested_too_deeply),
    ("<!--{"a".repeat(1000)}-->", :token_too_large),
  ]
  (first, refusal) = faults[each(0..faults.size)]
  source = first + faults[each(0..faults.size)].0
  limits = Limits { token_size: 1000, missing_size: 0 }
  expect reply_to(:page, source, each(1, 100, source.size), limits) == :refused(refusal)
}
