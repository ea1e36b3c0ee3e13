fn resolved(written: [u8], base: Str = "http://a/b/c/d;p?q") -> Text {
  match resolve(parse(base), written) {
    :web(address) => address.text
    :not_web => "not web"
    :invalid => "invalid"
  }
}

test "the examples of RFC 3986, section 5.4" {
  (written, expected) = each(
    ("g", "http://a/b/c/g"),
    ("./g/.", "http://a/b/c/g/"),
    ("/g", "http://a/g"),
    ("//g", "http://g/"),
    ("?y", "http://a/b/c/d;p?y"),
    ("#s", "http://a/b/c/d;p?q"),
    ("g;x?y#s", "http://a/b/c/g;x?y"),
    ("..", "http://a/b/"),
    ("../../../g", "http://a/g"),
    ("..g", "http://a/b/c/..g"),
    ("g?y/../x", "http://a/b/c/g?y/../x"),
    ("http:g", "http://a/b/c/g"),
    ("g:h", "not web"),
  )
  expect resolved(written) == expected
}

test "what a browser repairs is repaired" {
  (written, expected) = each(
    (" \n ht\ttp://x.org/a b ", "http://x.org/a%20b"),
    (`..\img\a.gif`, "http://a/b/img/a.gif"),
    (`/\x.org\a?b\c`, "http://x.org/a?b%5Cc"),
    ("https:x.org", "https://x.org/"),
    ("http:////x.org?a", "http://x.org/?a"),
    ("/50%-off/%2%65", "http://a/50%25-off/%252e"),
    ("/x/%2E%2e/y", "http://a/y"),
    ("1a:b", "http://a/b/c/1a:b"),
  )
  expect resolved(written) == expected
}

test "spellings of one address are equal" {
  expect resolved("HTTP://ann:p@ss@X.%4Frg.:080/%7eann/caf%c3%a9%28")
    == "http://x.org/~ann/caf%C3%A9%28"
  expect resolved("http://x.org:/~ann/café(") == "http://x.org/~ann/caf%C3%A9%28"
  expect resolved(each("//MÜNCHEN.de", "//mu%CC%88nchen。de", "//xn--mnchen-3ya.de"))
    == "http://xn--mnchen-3ya.de/"
  expect resolved("https://[::A]:443") == "https://[::a]/"
}

test "different addresses stay different" {
  expect resolved("https://x.org:80/A%2Fb?c%26d&e") == "https://x.org:80/A%2Fb?c%26d&e"
  expect resolved(['/', 0xE9]) == "http://a/%E9"
}

test "a bad host or port is invalid" {
  written = each("http://", "//a b/", "//../x", "//x:65536/", "//x:y/", "//[x]/", "//a:1:2/")
  expect resolved(written) == "invalid"
}

expect resolved("/" + "a".repeat(max_size - 9)).size == max_size
expect resolved("/" + "a".repeat(max_size - 8)) == "invalid"
expect resolved(each("/", "https://x/") + "../".repeat(max_size)) == "invalid"
expect parse("/relative") is none
expect form_of("HTTP://x.org") is :absolute
expect form_of(each("//x.org", `\\x.org`, `/\x.org`, " /\n//x.org")) is :schemeless
expect form_of(each("http:a", "http:/a", "/a//b", "/ /a", "?//a", "/#/a")) is :relative

type Piece = usual(u8) | other(u8)

const usual_pieces: [Str] = [
  "http:", "ftp:", "//", "/", "\\", ".", "..", "%2e", "%", "?", "@", ":", "8", "x", "[::1]", " ",
]

test "an address reads back as itself, and is safe in quotes" (pieces: List<Piece>) {
  written = pieces.flat_map(piece => match piece {
    :usual(n) => copy usual_pieces[n % usual_pieces.size].bytes
    :other(byte) => [byte]
  })

  if resolve(parse("http://a/b/c?q"), written) is :web(address) {
    expect parse(address.text) == address
    expect address.text.bytes.all(c => ' ' < c <= '~' and not "\"'()<>\\`#".has(c))
  }
}

test "an invisible character in a host is ignored" {
  expect resolved("//example.org\u{200b}/") == "http://example.org/"
}

// One of each kind of mapping in UTS 46, which browsers follow. The last four are its deviations.
const host_letters: [(Str, Str)] = [
  ("A", "a"),
  ("Ü", "ü"),
  ("Ａ", "a"),
  ("ﬁ", "fi"),
  ("㎒", "mhz"),
  ("Σ", "σ"),
  ("ϲ", "σ"),
  ("ẞ", "ß"),
  ("İ", "i\u{307}"),
  ("ᾳ", "αι"),
  ("ꭰ", "Ꭰ"),
  ("\u{ad}", ""),
  ("\u{fe0f}", ""),
  ("U\u{200b}\u{308}", "ü"),
  ("ß", "ß"),
  ("ς", "ς"),
  ("क्\u{200c}", "क्\u{200c}"),
  ("क्\u{200d}", "क्\u{200d}"),
]

test "a host is the one that a browser would look up" {
  (first, second) =
    (host_letters[each(0..host_letters.size)], host_letters[each(0..host_letters.size)])
  expected = punycode.label_to_ascii("a{first.1}{second.1}") else panic("it's short")
  expect resolved("//a{first.0}{second.0}") == "http://{expected}/"
}
