// Material for generated tests. A soup is pieces of markup or CSS, joined in any order.

pub fn soup(pieces: [Str], choices: [u8]) -> List<u8> {
  choices.flat_map(choice => copy pieces[choice % pieces.size].bytes)
}

pub const css_pieces: [Str] = [
  "url(",
  "url(",
  ")",
  "(",
  "\"",
  "'",
  "/*",
  "*/",
  "/",
  "\\",
  "\\75 ",
  "rl(",
  "@import",
  "@namespace",
  "@Supports ",
  ";@document ",
  "image-set(",
  "saved",
  "lost",
  "#",
  " ",
  "\r",
  "\n",
  ";",
  "http://live/",
  "\\23 ",
  "URL(",
  "url(//live/a#b)",
  "'//live/c'",
  "\{",
  "}",
  "[",
  "]",
  ":",
]

pub const page_pieces: [Str] = [
  "<img src=http://live/a>",
  "<img src=",
  "<a href=",
  "<link rel=stylesheet href=",
  "<base href=",
  "<p style=",
  "url(",
  "url(//live/b#c)",
  ")",
  "saved",
  "//live/",
  "#",
  "&amp;",
  "&#35;",
  "\"",
  "'",
  " ",
  ">",
  ">",
  "<",
  "/",
  "<!--",
  "-->",
  "<script>",
  "</script>",
  "<style>",
  "</style",
  "<title>",
  "</title>",
  "<svg>",
  "</svg>",
  "<![CDATA[",
  "]]>",
]

// A style sheet with each way to write a reference.
pub const sheet = `@import "saved#a"; /* url(x) */ b { c: image-set("lost" 1x, url( 'l\6f st' )) }`
