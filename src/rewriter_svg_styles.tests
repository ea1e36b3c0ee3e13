// How the rewriter treats an SVG <style>, whose text markup can cut up.
import ./document { Refusal }
import ./outcomes { reply_to, rewrite, rewritten_page }
import ./rewriter { Limits }
import ./soups { css_pieces, sheet, soup }

// The markup that may come before and after a run of text in an SVG style.
const cuts: [(Str, Str)] = [
  ("<![CDATA[", "]]>"),
  ("<!--url(a)-->", "</>"),
  ("<g>url(b)</g>", "</x>"),
]

fn cut_off(text: [u8], choice: u8) -> List<u8> {
  (before, after) = cuts[choice % cuts.size]
  concat([before, text, after])
}

fn joined(page: [u8]) -> List<u8> {
  var css = copy page["<svg><style>".size..]
  for (before, after) in cuts { css = css.replace(before, "").replace(after, "") }
  css
}

test "an SVG style goes on after a child element" {
  expect rewritten_page(`<svg><style><g/>a{b:url(//live/)}</style>`)
    == `<svg><style><g/>a{b:url(/w/19700101000100/http://live/)}</style>`
}

test "an SVG style whose reference is cut in two isn't passed on" {
  source = `<svg><style>a{b:url(http://li<![CDATA[ve/)}]]></style>`
  expect rewrite(
    :page,
    source + each("", "<style>a", "<a b"),
    each(1, 100),
  ) fails Refusal.split_style
}

test "an SVG style may hide its CDATA markers in CSS comments" {
  expect rewrite(:page, `<svg><style>/* <![CDATA[ */ a{b:url(c)} /*]]>*/</style>`).missing
    == ["http://s/c"]
}

test "a condition in an SVG style is left alone, unless markup cuts it up" {
  start = "<svg><style>/* <![CDATA[ */ @supports (a:url(b))"
  expect rewrite(:page, start + `{c{d:url(e)}} /*]]>*/</style>`).missing == ["http://s/e"]
  expect rewrite(:page, `<svg><style>@document <![CDATA[url(b){}]]>`) fails Refusal.split_style
}

test "an SVG style that's cut up is rewritten as its joined text is, or refused" (
  runs: List<(u8, u8, u8)>,
) {
  var css = List<u8>(), source = copy "<svg><style>".bytes
  for (cut, first, second) in runs.first_items(each(2, 3, 10)) {
    text = soup(css_pieces, [first, second])
    css.extend(text)
    source.extend(cut_off(text, cut))
  }

  expected = rewrite(:style, css)
  if reply_to(:page, source, each(1, 1 << 20), Limits {}) is :rewritten(outcome) {
    expect joined(outcome.document) == expected.document
    expect outcome.missing == expected.missing
  }
}

test "an SVG style that's only cut between its rules isn't refused" (choices: List<u8>) {
  source = concat(["<svg><style>", choices.flat_map(cut => cut_off(sheet, cut))])
  expect joined(rewrite(:page, source).document)
    == rewrite(:style, sheet.repeat(choices.size)).document
}
