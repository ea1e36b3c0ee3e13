// Which documents the rewriter refuses for their encoding, and which it passes through.
import codec
import ./document { Kind, Refusal }
import ./outcomes { refusal_of, rewrite }
import ./soups { soup }

// The document itself, and each way to write it inside a page so that the page is plain ASCII.
fn each_wrapping(kind: Kind, source: [u8]) -> (Kind, List<u8>) {
  media_type = if kind is :page { "text/html" } else { "text/css" }
  match each(0..if kind is :page { 4 } else { 3 }) {
    0 => (kind, copy source)
    1 => (:page, concat(["<embed src=data:{media_type};base64,{codec.base64(source)}>"]))
    2 => (:style, concat(["@import 'data:{media_type},{source.percent_encode()}'"]))
    else => {
      value = source.flat_map(c => if c < 0x80 { concat(["&#{Int(c)};"]) } else { [c] })
      (:page, concat(["<iframe srcdoc='", value, "'></iframe>"]))
    }
  }
}

test "bytes that aren't UTF-8 pass through" {
  around: List<u8> = ['/', '*', 0xE9, 0, 0xFF, '*', '/', '\r']
  expect rewrite(:style, concat([around, "url(saved)", around])).document
    == concat([around, "url(/w/19700101000001/http://s/saved)", around])
}

test "UTF-16 is refused" {
  document: [u8] =
    each([0xFF, 0xFE, 'a', 0], [0xFE, 0xFF, 0, 'a'], ['a', 0, 'b', 0], [0, 'a', 0, 'b'])
  expect rewrite(each(Kind.all), document, each(1, 4)) fails Refusal.utf_16
}

expect rewrite(:style, "@import 'data:text/css,a%00'") fails Refusal.utf_16

const shift_pieces: [Str] = [
  "\u{1b}",
  "\u{1b}$",
  "\u{1b}(",
  "$",
  "(",
  "B",
  "@",
  "I",
  "J",
  "A",
  "<!--",
  "<p a=",
  "/*",
  "'",
]

test "a document is refused just when it shifts to a Japanese character set" (
  kind: Kind,
  choices: List<u8>,
) {
  source = soup(shift_pieces, choices.first_items(each(4, 30)))
  shifts = ["$B", "$@", "(I"].any(shift => source.contains("\u{1b}{shift}"))
  (outer_kind, outer) = each_wrapping(kind, source)
  expect refusal_of(outer_kind, outer, each(1, 2, 1 << 20))
    == if shifts { "ISO-2022-JP isn't supported" } else { "" }
}

const letters: [List<u8>] = [[0x95], [0x95, '\\'], [0xC3, 0xA9], ['\\'], ['x']]

// What may come before and after some letters, and whether they're then a path or a CSS token.
const places_for_letters: [(Kind, Str, Str, Bool)] = [
  (:style, "a\{b:'", " '}", true),
  (:style, "'", " \n", true),
  (:style, ".", "x\{}", true),
  (:style, "#", "x\{}", true),
  (:style, "@", "x;", true),
  (:style, "x", "x(", true),
  (:style, "url(?", "x)", true),
  (:style, "/*", "*/", false),
  (:page, "<p style=\"a:'", " '\">", true),
  (:page, "<noframes><style>'", " '</style>", true),
  (:page, "<svg><style>'", " '</style>", true),
  (:page, "<svg><style>/*<![CDATA[", "]]>*/</style>", false),
  (:page, "<img src=x", ">", true),
  (:page, "<img src=http:x", ">", true),
  (:page, "<img srcset='a, /x", " 2x'>", true),
  (:page, "<a href=https://t/", "?é>", true),
  (:page, "<base href=//t/", "#é>", true),
  (:page, "<a href=x?", ">", false),
  (:page, "<a href=x#", ">", false),
  (:page, "<a href=mailto:", ">", false),
  (:page, "<img alt=", ">", false),
  (:page, "<script>'", "'</script>", false),
  (:page, "<p>", "", false),
]

test "a backslash is refused just where it may be half of a character that matters" (
  choices: List<u8>,
) {
  (kind, before, after, matters) = places_for_letters[each(0..places_for_letters.size)]
  text = choices.first_items(4).flat_map(choice => copy letters[choice % letters.size])
  is_in_doubt = text.utf8() is none and (text.contains([0x95, '\\']) or text.contains("é\\"))
  (outer_kind, outer) = each_wrapping(kind, concat([before, text, after]))
  expect refusal_of(outer_kind, outer, each(1, 1 << 20))
    == if matters and is_in_doubt { "a backslash may be part of a character" } else { "" }
}

test "only an address's path is asked to be UTF-8" {
  (before, after) = each((`x/é\x?`, ""), (`x/é\x#`, ""), ("//", `@t/é\x`), (`ftp:é\`, ""))
  expect refusal_of(:page, concat(["<img src=", before, [0x95], after, ">"]), 1) == ""
}

test "a character that markup cuts in two is still in an SVG style's token" {
  expect refusal_of(:page, concat(["<svg><style>'", [0x95], `<!---->\'`]), each(1, 100))
    == "a backslash may be part of a character"
}
