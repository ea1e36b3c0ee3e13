// Generates documents along with the exact bytes that they should be rewritten to. It knows where
// each reference is because it put it there, so it shares no code with the rewriter.
import codec
import random { Rng }
import ./catalog { Catalog }
import ./document { Kind }
import ./helpers
import ./rewriter { Limits }
import ./timestamp { one_second }

// A run of bytes, what it's replaced with if it's rewritten, and the uncaptured addresses in it.
data Part { written: List<u8>, replacement: List<u8>? = none, missing: List<Text> = [] }

fn kept(bytes: [u8]) -> List<Part> { [Part { written: copy bytes }] }

fn source_of(parts: [Part]) -> List<u8> { parts.flat_map(part => copy part.written) }

fn expected_of(parts: [Part]) -> List<u8> {
  parts.flat_map(part => copy (part.replacement else part.written))
}

fn missing_of(parts: [Part]) -> List<Text> {
  Set.of(parts.flat_map(part => copy part.missing)).keys()
}

fn one_of(edit rng: Rng, choices: [Str]) -> Text { choices[rng.below(choices.size)] }

fn in_any_case(edit rng: Rng, name: Str) -> List<u8> {
  name.bytes.map(c => if rng.below(4) == 0 { c.upper_ascii() } else { c })
}

// What relative references are resolved against, how many documents may still be nested, and the
// hosts that are live.
data Place { host: Text = "s", folder: Text = "d", nesting_left: Int = 2, live: List<Text> }

fn any_start(edit rng: Rng) -> Place {
  Place { live: ["s", "t"].filter_map(host => if rng.below(3) == 0 { copy host } else { none }) }
}

// A style sheet counts as an image here, and an embed is anything else that's loaded.
type Purpose = link | image | embed

// Each file's name as it's written and as it's spelled in a link, and the capture that a document
// of 00:01:00 should link to.
const files: [(Str, Str, Str?)] = [
  ("tied", "tied", "19700101000050"),
  ("l%61ter?a&b", "later?a&b", "19700101000105"),
  ("lost", "lost", none),
  ("a,b(é)", "a,b%28%C3%A9%29", none),
  ("x?y&amp;z", "x?y&amp;z", none),
]

fn captures() -> Catalog {
  var catalog = Catalog.new()
  for folder in ["http://s/d/", "http://t/u/"] {
    for time in [70, 10, 50] { catalog.add(folder + "tied", time * one_second) }
    for time in [54, 900, 65] { catalog.add(folder + "later?a&b", time * one_second) }
  }

  catalog
}

fn expect_rewritten(kind: Kind, parts: [Part], live: [Text], chunk_size: Int) {
  var catalog = captures()
  limits = Limits { output_size: chunk_size }
  var rewriter =
    helpers.rewriter_of(kind, "http://s/d/here", catalog, limits, live.map(host => host[..]))
  outputs = helpers.run(edit rewriter, edit catalog, source_of(parts), chunk_size)
  expect outputs.flat_map(output => copy output) == expected_of(parts)
  expect rewriter.missing().keys() == missing_of(parts)
}

// An address and its fragment, with no escapes and no white space.
fn any_reference(edit rng: Rng, place: Place, purpose: Purpose) -> List<Part> {
  is_loaded = purpose is not :link
  address = match rng.below(10) {
    0 => kept(one_of(edit rng, ["#top", "mailto:a@b", "data:image/gif;base64,AA=="]))
    1 if is_loaded => [Part { written: copy "http://".bytes, replacement: copy "/w/invalid".bytes }]
    1 => kept("http://")
    2 if is_loaded and place.nesting_left > 0 => [data_url(edit rng, place)]
    else => [web_address(edit rng, place, purpose)]
  }

  address + kept(one_of(edit rng, ["", "", "#", "#a", "#a#b", "#/c?d&e", "#é(%7e)"]))
}

fn web_address(edit rng: Rng, place: Place, purpose: Purpose) -> Part {
  Place { host, folder, .. } = place
  (name, spelled, capture) = files[rng.below(files.size)]
  start = one_of(edit rng, [
    "",
    "./",
    "../{folder}/",
    "/{folder}/",
    "//{host}/{folder}/",
    "\\/{host}:80/{folder}/",
    "HTTP://{host}:80/{folder}/",
  ])
  written = concat([start, name])
  address = "http://{host}/{folder}/{spelled}"
  if capture is some(time) {
    return Part { written, replacement: concat(["/w/{time}/{address}"]) }
  }

  is_live = place.live.has(host) and purpose is not :image
  replacement: List<u8>? = if purpose is not :link and not is_live {
    concat(["/w/19700101000100/{address}"])
  } else if start.starts_with("HTTP:") or (purpose is :embed and start.contains("/{host}")) {
    none
  } else {
    concat([address])
  }

  Part { written, replacement, missing: if is_live { [] } else { [address] } }
}

fn data_url(edit rng: Rng, outer: Place) -> Part {
  // Its references are resolved against the outermost document, whatever base the page has.
  place = Place { nesting_left: outer.nesting_left - 1, live: outer.live }
  (media_type, document) = if rng.below(2) == 0 {
    ("text/css", any_style_sheet(edit rng, place))
  } else {
    ("text/html", any_page(edit rng, place))
  }

  // With no body the URL would end in a comma, which a srcset reads as a separator.
  parts = document + kept("\n")
  source = source_of(parts)
  body = if rng.below(2) == 0 {
    ";base64,{codec.base64(source)}"
  } else {
    ",{source.percent_encode()}"
  }

  rewritten = concat(["data:{media_type};base64,{codec.base64(expected_of(parts))}"])
  Part {
    written: concat(["data:{media_type}{body}"]),
    replacement: if parts.any(part => part.replacement is not none) { rewritten } else { none },
    missing: missing_of(parts),
  }
}

// Escapes every byte that's in `required`, and some of the others.
fn escaped(
  edit rng: Rng,
  bytes: [u8],
  required: Str,
  escape: fn(edit Rng, u8) -> Text,
) -> List<u8> {
  var written = List<u8>()
  for c in bytes {
    if required.bytes.has(c) or (' ' <= c <= '~' and rng.below(8) == 0) {
      written.extend(escape(edit rng, c))
    } else {
      written.push(c)
    }
  }

  written
}

fn in_css(edit rng: Rng, bytes: [u8]) -> List<u8> {
  escaped(edit rng, bytes, `"'()\`, (edit chooser, c) => {
    if c.to_digit(16) is none and chooser.below(2) == 0 { return "\\{Char(c)}" }
    "\\{Int(c).hex(2 + chooser.below(5))}{one_of(edit chooser, [" ", "\t", "\r\n"])}"
  })
}

fn css_name(edit rng: Rng, name: Str) -> List<u8> { in_css(edit rng, in_any_case(edit rng, name)) }

fn css_address(edit rng: Rng, place: Place, quote: Str, purpose: Purpose = :image) -> List<Part> {
  var parts = kept(quote + one_of(edit rng, ["", "", " ", "\t"]))
  for part in any_reference(edit rng, place, purpose) {
    parts.push(Part { ..part, written: in_css(edit rng, part.written) })
  }

  parts + kept(one_of(edit rng, ["", "", " "]) + quote)
}

fn css_string(edit rng: Rng, place: Place) -> List<Part> {
  css_address(edit rng, place, one_of(edit rng, ["\"", "'"]))
}

fn css_url(edit rng: Rng, place: Place, purpose: Purpose = :image) -> List<Part> {
  kept(concat([css_name(edit rng, "url"), one_of(edit rng, ["(", "(", "( ", "(\r\n"])]))
    + css_address(edit rng, place, one_of(edit rng, ["", "\"", "'"]), purpose)
    + kept(one_of(edit rng, [")", ")", "\n)"]))
}

const css_without_references: [Str] = [
  " ",
  "\r\n",
  "\u{c}",
  `A{Color:RED}`,
  "/* url(a) ' */",
  `content:"url(a) /* \" ";`,
  "b:myurl(a);",
  "c:'it\\\n';",
  "d:\"cut off\n;",
  `.e\"f{}`,
  `g:url(a'b);`,
  "@namespace h url(http://live/);",
  `i:format("j");`,
  "<!-- -->",
  `@media (k:1){}`,
]

// Nothing in it loads. Only in brackets may it have what would otherwise end it.
fn condition(edit rng: Rng, place: Place, depth: Int = 0) -> List<u8> {
  var written = List<u8>()
  for _ in 0..rng.below(4) {
    written += match rng.below(6) {
      0 | 1 => concat([" ", source_of(css_url(edit rng, place))])
      2 | 3 if depth < 3 => {
        brackets = [("(", ")"), ("[", "]"), (" image-set(", ")"), ("(a:\{", "})")]
        (open, close) = brackets[rng.below(brackets.size)]
        concat([open, condition(edit rng, place, depth + 1), close])
      }
      4 if depth > 0 => concat([one_of(edit rng, [";", `{}`, `(})`, "[)]", "@import 'a'"])])
      else => concat([one_of(edit rng, [",", " not ", `"{;"`, `/*{;*/`, ` \{\;`, " src:"])])
    }
  }

  written
}

// A rule with a condition. It has a block, or ends with a semicolon or with the block around it.
fn conditional_rule(edit rng: Rng, place: Place) -> List<Part> {
  name = css_name(edit rng, one_of(edit rng, ["document", "-moz-document", "supports"]))
  rule = kept(concat(["@", name, " ", condition(edit rng, place)]))
  match rng.below(4) {
    0 => rule + kept(";")
    1 => kept("a\{") + rule + kept("}")
    else => rule + kept("\{") + any_style_sheet(edit rng, place) + kept("}")
  }
}

fn any_style_sheet(edit rng: Rng, place: Place) -> List<Part> {
  var parts = List<Part>()
  for _ in 0..rng.below(7) {
    parts += match rng.below(10) {
      0 => kept(concat(["@", css_name(edit rng, "import"), one_of(edit rng, ["", " ", "/**/"])]))
        + css_string(edit rng, place)
        + kept(" print;")
      1 => kept("@import ") + css_url(edit rng, place) + kept(";")
      2 => kept(concat(["a:", css_name(edit rng, "image-set"), "("]))
        + css_string(edit rng, place)
        + kept(` type("image/png") 1x,`)
        + css_url(edit rng, place)
        + kept(" 2x);")
      3 | 4 => kept("b\{c:") + css_url(edit rng, place) + kept("}")
      5 => kept(['/', '*', 0xE9, 0, 0xFF, '*', '/'])
      6 => kept(concat(["@font-face\{", in_any_case(edit rng, "src"), ": "]))
        + css_url(edit rng, place, :embed)
        + kept(` format("woff"),`)
        + css_url(edit rng, place, :embed)
        + kept("}")
      7 => conditional_rule(edit rng, place)
      else => kept(one_of(edit rng, css_without_references))
    }
  }

  parts
}

test "a generated style sheet is rewritten to exactly the bytes expected" (seed: u64) {
  var rng = random.new(seed)
  place = any_start(edit rng)
  expect_rewritten(:style, any_style_sheet(edit rng, place), place.live, each(1, 13, 1 << 20))
}

// Writes parts where character references are decoded. A replacement needs only its `&` escaped.
fn in_html(edit rng: Rng, parts: [Part], required: Str) -> List<Part> {
  parts.map(part => Part {
    written: escaped(edit rng, part.written, "&" + required, (edit chooser, c) => {
      match (chooser.below(3), c) {
        (0, '&') => "&amp;"
        (0, '"') => "&quot;"
        (0, '#') => "&num;"
        (0, '/') => "&sol;"
        (1, _) => "&#x{Int(c).hex(2)};"
        else => "&#{Int(c)};"
      }
    }),
    replacement: part.replacement.map(bytes => bytes.replace("&", "&amp;")),
    missing: part.missing,
  })
}

fn attribute(edit rng: Rng, name: Str, value: [Part]) -> List<Part> {
  quote = one_of(edit rng, if source_of(value).is_empty() { ["\""] } else { ["\"", "'", ""] })
  start = concat([
    one_of(edit rng, [" ", " ", "\r\n\t"]),
    in_any_case(edit rng, name),
    one_of(edit rng, ["=", "=", " = "]),
    quote,
  ])
  required = if quote.is_empty() { " \t\r\n\u{c}>\"'" } else { quote }
  kept(start) + in_html(edit rng, value, required) + kept(quote)
}

// `other` is an attribute that holds no reference, and may come first or last.
fn tag(edit rng: Rng, element: Str, other: Str, name: Str, value: [Part]) -> List<Part> {
  (first, last) = if rng.below(2) == 0 { (other, "") } else { ("", other) }
  kept(concat(["<", in_any_case(edit rng, element), first]))
    + attribute(edit rng, name, value)
    + kept(last + one_of(edit rng, [">", " >", " />"]))
}

// Each is an element, its other attributes, the one with the reference, and what that's for.
const single_references: [(Str, Str, Str, Purpose)] = [
  ("a", " title='<img src=a>'", "href", :link),
  ("area", "", "href", :link),
  ("form", " METHOD=get", "action", :link),
  ("button", "", "formaction", :link),
  ("blockquote", "", "cite", :link),
  ("img", "", "longdesc", :link),
  ("link", " rel=canonical", "href", :link),
  ("link", " rel='Alternate StyleSheet'", "href", :image),
  ("link", " rel=icon", "href", :image),
  ("img", " alt=\"a > b\"", "src", :image),
  ("img", "", "lowsrc", :image),
  ("img", "", "data-src", :image),
  ("img", "", "data-original", :image),
  ("img", "", "data-lazy-src", :image),
  ("embed", " type=image/png ", "data-src", :image),
  ("embed", "", "data-src", :embed),
  ("input", " type=image", "src", :image),
  ("body", "", "background", :image),
  ("video", " controls ", "poster", :image),
  ("frame", "", "src", :embed),
  ("object", "", "data", :embed),
  ("param", " name=movie", "value", :embed),
  ("meta", " property=OG:Image", "content", :image),
  ("meta", " name='twitter:image'", "content", :image),
]

fn srcset(edit rng: Rng, place: Place) -> List<Part> {
  var parts = kept(one_of(edit rng, ["", " ", ","]))
  for _ in 0..=rng.below(3) {
    parts += any_reference(edit rng, place, :image)
    parts += kept(one_of(edit rng, [", ", " 2x,", "\n100w ,\n", " (a, b),"]))
  }

  parts + any_reference(edit rng, place, :image)
}

fn refresh(edit rng: Rng, place: Place) -> List<Part> {
  quote = one_of(edit rng, ["", "'", "\""])
  kept(one_of(edit rng, ["0;url=", "5, URL = ", " 1.5 ", "0;"]) + quote)
    + any_reference(edit rng, place, :embed)
    + kept(quote)
}

fn xml_stylesheet(edit rng: Rng, place: Place) -> List<Part> {
  quote = one_of(edit rng, ["\"", "'"])
  others = ["", " type='text/css'", ` title="href='a'"`, "\r\nxhref = 'a'"]
  kept("<?xml-stylesheet{one_of(edit rng, others)} href{one_of(edit rng, ["=", " = "])}{quote}")
    + in_html(edit rng, any_reference(edit rng, place, :image), quote)
    + kept(quote + one_of(edit rng, others) + one_of(edit rng, ["?>", " ?>"]))
}

// Animates the attribute `name`, which takes either an address or CSS.
fn animation(edit rng: Rng, place: Place, name: Str) -> List<Part> {
  holder = one_of(edit rng, ["from", "to", "values"])
  var value = List<Part>()
  for step in 0..if holder == "values" { 1 + rng.below(3) } else { 1 } {
    next = if name == "fill" {
      css_url(edit rng, place)
    } else {
      any_reference(edit rng, place, :image)
    }

    if holder == "values" and source_of(next).has(';') { continue }  // A list can't hold one.
    if step > 0 { value += kept(one_of(edit rng, [";", " ;\n"])) }
    value += next
  }

  element = one_of(edit rng, ["set", "animate"])
  tag(edit rng, element, " attributeName={name}", holder, value)
    + kept("<animate attributeName=x from=1 to=2 values=1;2 />")
}

fn in_svg(edit rng: Rng, place: Place) -> List<Part> {
  name = one_of(edit rng, ["href", "xlink:href"])
  parts = match rng.below(6) {
    0 => tag(edit rng, "a", "", name, any_reference(edit rng, place, :link))
    1 => tag(edit rng, "image", "", name, any_reference(edit rng, place, :image))
    2 => tag(edit rng, "path", " d=M0", "fill", css_url(edit rng, place))
    3 => kept("<style><![CDATA[") + any_style_sheet(edit rng, place) + kept("]]></style>")
    4 => animation(edit rng, place, one_of(edit rng, [name, "fill"]))
    else =>
      kept("<style>") + in_html(edit rng, any_style_sheet(edit rng, place), "<") + kept("</style>")
  }

  kept("<svg>") + parts + kept("</svg>")
}

const html_without_references: [Str] = [
  "\r\n",
  "<!DOCTYPE html>",
  "1 < 2 &amp; url(a) src=b",
  "<!-- <img src=a> -->",
  "</P >",
  "<Script>'<img src=a>'</SCRIPT>",
  "<textarea><a href=a></textarea>",
  "<p  HREF = a data='b'>",
  "<meta name=refresh content='0;url=a'>",
  "<noscript>",
]

// Markup for the browsers that lack some feature, and then `end`, which it mustn't hold itself.
fn fallback(edit rng: Rng, place: Place, end: Str) -> List<Part> {
  var parts = List<Part>()
  for _ in 0..rng.below(3) {
    next = any_markup(edit rng, place)
    if not source_of(next).lower_ascii().contains(end) { parts += next }
  }

  parts + kept(one_of(edit rng, ["", "", "<script>", "<svg>", "<!--", "<a b='"]) + end)
}

fn any_markup(edit rng: Rng, place: Place) -> List<Part> {
  match rng.below(16) {
    0..=2 => {
      (element, other, name, purpose) = single_references[rng.below(single_references.size)]
      value = kept(one_of(edit rng, ["", "", " ", "\n"]))
        + any_reference(edit rng, place, purpose)
        + kept(one_of(edit rng, ["", "", " "]))
      tag(edit rng, element, other, name, value)
    }
    3 => {
      element = one_of(edit rng, ["img", "source", "amp-img"])
      name = if element == "img" and rng.below(2) == 0 { "data-lazy-srcset" } else { "srcset" }
      tag(edit rng, element, "", name, srcset(edit rng, place))
    }
    4 => tag(edit rng, "link", " rel=preload", "imagesrcset", srcset(edit rng, place))
    5 => tag(edit rng, "meta", " http-equiv=Refresh", "content", refresh(edit rng, place))
    6 => tag(edit rng, "p", "", "style", any_style_sheet(edit rng, place))
    7 => kept("<STYLE media=all>") + any_style_sheet(edit rng, place) + kept("</style >")
    8 => in_svg(edit rng, place)
    9 if place.nesting_left > 0 => {
      inner = any_page(edit rng, Place { ..place, nesting_left: place.nesting_left - 1 })
      tag(edit rng, "iframe", "", "srcdoc", inner) + fallback(edit rng, place, "</iframe>")
    }
    10 | 11 => {
      name = one_of(edit rng, ["noframes", "noembed", "iframe"])
      kept(concat(["<", in_any_case(edit rng, name), ">"])) + fallback(edit rng, place, "</{name}>")
    }
    12 => kept("<!--[if lt IE 7]>") + fallback(edit rng, place, "-->")
    13 => xml_stylesheet(edit rng, place)
    else => kept(one_of(edit rng, html_without_references))
  }
}

fn any_page(edit rng: Rng, outer: Place) -> List<Part> {
  var parts = List<Part>(), place = copy outer
  if rng.below(3) == 0 {
    base = Part {
      written: concat(["//t/u/"]),
      replacement: concat(["/w/19700101000100/http://t/u/"]),
    }

    parts = tag(edit rng, "base", "", "href", [base])
    place = Place { ..outer, host: "t", folder: "u" }
  }

  for _ in 0..rng.below(6) { parts += any_markup(edit rng, place) }
  parts
}

test "a generated page is rewritten to exactly the bytes expected" (seed: u64) {
  var rng = random.new(seed)
  place = any_start(edit rng)
  expect_rewritten(:page, any_page(edit rng, place), place.live, each(1, 13, 1 << 20))
}
