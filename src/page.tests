import ./helpers { address_of, marked }

// Returns a page with its references marked, as helpers.marked does it.
pub fn found_in(source: [u8]) -> Text {
  var allowance = reference.unlimited
  marked(source, references(source, address_of("http://s/d/"), edit allowance))
}

pub fn roles_in(source: [u8]) -> List<reference.Role> {
  var allowance = reference.unlimited
  references(source, address_of("http://s/d/"), edit allowance).map(each => each.role)
}

test "links and loaded addresses are found, however they're quoted" {
  (source, expected) = each(
    (`<A HREF = ' a#b '>a</A>`, `<A HREF = ' «http://s/d/a»#b '>a</A>`),
    (`<img/src=/a alt=">"longdesc=/b>`, `<img/src=[http://s/a] alt=">"longdesc=«http://s/b»>`),
    (
      `<td background="/a"><form action=/b>`,
      `<td background="[http://s/a]"><form action=«http://s/b»>`,
    ),
    (`<object data=/a><img data-src=/b>`, `<object data=[http://s/a]><img data-src=[http://s/b]>`),
    (
      `<script src=/a></script><frame src=/b>`,
      `<script src=[http://s/a]></script><frame src=[http://s/b]>`,
    ),
    (`1 < 2 </><noscript><img src=/a>`, `1 < 2 </><noscript><img src=[http://s/a]>`),
    (
      `<!--><img src=/a><!-- --!><img src=/b>`,
      `<!--><img src=[http://s/a]><!-- --!><img src=[http://s/b]>`,
    ),
  )
  expect found_in(source) == expected
}

test "a picture or an image's object lasts until it's closed, however much is in it" {
  (start, tag, end) = each(
    ("<picture>", "<source src=a>", "</picture>"),
    ("<div><picture>", "<source src=a>", "</div>"),
    ("<object type=image/png>", "<param name=src value=a>", "</object>"),
  )
  inside = if start.starts_with("<div>") {
    "<i>"
  } else {
    each("<i>".repeat(2000), "<i>".repeat(2000) + "</i>".repeat(2000), "<!--[if IE 9]><video>-->")
  }

  expect roles_in(start + inside + tag + end + tag) == [:image_or_style, :embed]
  expect roles_in("{start}<iframe srcdoc='{tag}'>") == [:embed]
}

test "character references are decoded, and those outside the address are kept" {
  (source, expected) = each(
    (`<a href="/?a&amp;b&#38;c&copy=d">`, `<a href="«http://s/?a&b&c&copy=d»">`),
    (`<a href="&#104;ttp://t/&eacute;&num;&eacute;">`, `<a href="«http://t/%C3%A9»&num;&eacute;">`),
    (`<p style="a:url(&quot;/\62&quot;)">`, `<p style="a:url(&quot;[http://s/b]&quot;)">`),
    (`<style>a{b:url(/&amp;)}</style>`, `<style>a{b:url([http://s/&amp;])}</style>`),
  )
  expect found_in(source) == expected
}

test "SVG has references of its own, and no raw text" {
  (source, expected) = each(
    (
      `<svg><a xlink:href=/a><use href=/b#c fill=url(/d)>`,
      `<svg><a xlink:href=«http://s/a»><use href=[http://s/b]#c fill=url([http://s/d])>`,
    ),
    (`<svg><script/><title/><image href=/a>`, `<svg><script/><title/><image href=[http://s/a]>`),
    (
      `<svg><style>url(&quot;/a&quot;)<![CDATA[>url(/b)]]></style>url(/c)`,
      `<svg><style>url(&quot;[http://s/a]&quot;)<![CDATA[>url([http://s/b])]]></style>url(/c)`,
    ),
    (`<svg><style><img src=/a>url(/b)`, `<svg><style><img src=[http://s/a]>url(/b)`),
    (`<![CDATA[><img src=/a>]]>`, `<![CDATA[><img src=[http://s/a]>]]>`),
  )
  expect found_in(source) == expected
}

test "CDATA is text in an SVG title, but not in the HTML there" {
  cdata = `<![CDATA[><img src=/a>]]>`
  expect found_in("<svg><title><b></b>{cdata}") == "<svg><title><b></b>{cdata}"
  expect found_in("<svg><title><b>{cdata}") == `<svg><title><b><![CDATA[><img src=[http://s/a]>]]>`

  // The last title is HTML's, so it holds the rest as text.
  source = `<svg><title><a><![CDATA[><title>]]><img src=/a>`
  expect found_in(source) == source
}

test "HTML's rules apply again after SVG, and in its foreignObject" {
  before = each(
    `<svg/>`,
    `<svg><svg></svg></svg>`,
    `<math><p>`,
    `<svg></p>`,
    `<svg><font size=1>`,
    `<svg><foreignObject>`,
    `<svg><title><title></title>`,
    `<svg><math><math></svg>`,
  )
  source = before + `<use href=a><script/><img src=a></script>`
  expect found_in(source) == source
}

test "an end tag closes all the SVG inside its element, but none outside an HTML element" {
  closed = `<svg><svg><title><svg><svg></title><img></svg><title><img src=/a>`
  expect found_in(closed) == closed

  open = `<svg><desc><b><math><math></svg>`
  expect found_in(open + "<use href=/a>") == open + "<use href=[http://s/a]>"

  // The paragraph is still open, so the last title is HTML's, and holds the rest as text.
  ignored = `<svg><style><svg><title><p style=<img src=http://live/a></svg><title>`
  expect found_in(ignored + "<img src=/b>").ends_with("<title><img src=/b>")
}

test "the first base element changes what relative references mean" {
  expect found_in(`<base target=x><base href=//t/u/><base href=/v/><a href=a>`)
    == `<base target=x><base href=[http://t/u/]><base href=[http://t/v/]><a href=«http://t/u/a»>`
  expect found_in("<base href={each("file:///C:/site/", "http://")}><a href=a>")
    == `<base href=[http://s/d/]><a href=«http://s/d/a»>`
}

test "what only looks like a reference isn't one" {
  source = each(
    `src="a" url(a) <p title="<img src=a>" href=a data=a></a href=a>`,
    `<!-- <img src=a> --><?php <img src=a> ?>`,
    `<!-- [if IE]><img src=a>--><!--[IF IE]><img src=a>--><!--[if IE]><!-- <img src=a> -->`,
    `<script>"<img src=a>"<!--<script></script><img src=a></script>`,
    `<TITLE><img src=a></title><textarea></textareas><img src=a>`,
    `<plaintext></plaintext><img src=a>`,
    `<a href><a href=""><a href=#top><a href=mailto:a@b><a href="javascript:go('a')">`,
    `<img src="" src=a><img src=a`,
  )
  expect found_in(source) == source
}

test "each element that holds raw text hides markup until its end tag" {
  name = each("script", "style", "title", "textarea", "xmp")
  element = "<{name}><img src=/a></{name}>"
  expect found_in("{element}<img src=/b>") == "{element}<img src=[http://s/b]>"
}

test "an iframe that isn't closed in a noscript doesn't hide the rest of the page" {
  expect found_in(`<noscript><iframe src="/a"/></noscript><img src=//live/>`)
    == `<noscript><iframe src="[http://s/a]"/></noscript><img src=[http://live/]>`
}

test "a noscript's contents are read as a browser without scripts reads them" {
  expect found_in(`<base href=//t/><noscript><noscript><img src="a"</NOSCRIPT >`)
    == `<base href=[http://t/]><noscript><noscript><img src="[http://t/a]"</NOSCRIPT >`

  many = "<noscript>".repeat(100_000)
  expect found_in(many + "<img src=/a>") == many + "<img src=[http://s/a]>"
}

test "a script after SVG that an outer end tag closed is still a script" {
  start = `<div><svg></div><script>"<img src=a><!--"</script>`
  expect found_in(start + "<img src=//live/>") == start + "<img src=[http://live/]>"
}

// A self-closed script hides what follows it in HTML, and nothing in SVG or MathML.
fn is_html_after(start: Str) -> Bool { found_in(start + "<script/><g src=/a>").ends_with("/a>") }

test "an outer end tag ends SVG or MathML just when it closes an element" {
  (before, end_tag, closes) = each(
    ("<div>", "div", true),
    ("<my-icon><i>", "my-icon", true),
    ("<ul><li>a<li>", "ul", true),
    ("<a><div>", "a", true),
    ("<b><div></b>", "div", true),
    ("<h1>", "h2", true),
    ("<table><tr><td><object>", "tr", true),
    ("<template><table><td>", "template", true),
    ("", "div", false),
    ("<div></div>", "div", false),
    ("<img>", "img", false),
    ("<body>", "body", false),
    ("<form>", "form", false),
    ("<span><div>", "span", false),
    ("<div><table><td>", "div", false),
    ("<div><svg><desc>", "div", false),
  )
  earlier = each("", "<p>".repeat(2000))
  foreign = each("<svg>", "<math>") + each("", "<g/>", "<g><g>")
  expect is_html_after("{earlier}{before}{foreign}</{end_tag}>") == closes
}

test "an element holds HTML just when it does in its own language" {
  root = each("svg", "math")
  (element, language) = each(
    ("foreignObject", "svg"),
    ("desc", "svg"),
    ("title", "svg"),
    ("mi", "math"),
    ("mo", "math"),
    ("mn", "math"),
    ("ms", "math"),
    ("mtext", "math"),
    ("annotation-xml encoding=Text/HTML", "math"),
    ("annotation-xml encoding=application/xhtml+xml", "math"),
    ("annotation-xml", "neither"),
    ("mi><mglyph", "neither"),
    ("svg><desc", "svg"),
    ("annotation-xml><svg><desc", root),
  )
  expect is_html_after("<{root}><{element}>") == (root == language)
}

test "SVG stays open until its end tag, however deep it was" {
  inside = each(
    "<g>".repeat(2000),
    "<g>".repeat(2000) + "</g>".repeat(2000),
    "<foreignObject><p>a<div>b</div></foreignObject>",
  )
  expect not is_html_after("<svg>{inside}")
  expect is_html_after("<svg>{inside}</svg>")
}

test "a base in a template isn't the page's" {
  expect found_in(`<template><base href=//t/></template><a href=a>`)
    == `<template><base href=[http://t/]></template><a href=«http://s/d/a»>`
}

test "the base is the first one that's an HTML element of the page itself" {
  (start, end, counts) = each(
    ("<head>", "</head>", true),
    ("<template></template><div>", "</div>", true),
    ("<svg><template><desc>", "</svg>", true),
    ("<svg>", "</svg>", false),
    ("<noscript>", "</noscript>", false),
    ("<iframe srcdoc='", "'></iframe>", false),
    ("<template><template></template>", "</template>", false),
    ("<template><table><td>", "</template>", false),
  )
  paragraphs = if start == "<svg>" { "" } else { each("", "<p>".repeat(2000)) }
  expect found_in("{start}{paragraphs}<base href=//first/>{end}<base href=//second/><a href=a>")
    .ends_with("«http://{if counts { "first" } else { "second" }}/a»>")
}

test "an SVG style's character references are decoded as text's are" {
  expect found_in(`<svg><style>@import &quothttp://live/&quot;`)
    == `<svg><style>@import &quot[http://live/]&quot;`
}

test "a fallback inside another ends at the first end tag of either" {
  (source, expected) = each(
    (
      `<noframes><iframe><script></iframe ><img src=/a></noframes>`,
      `<noframes><iframe><script></iframe ><img src=[http://s/a]></noframes>`,
    ),
    (
      `<noembed><noscript><img src="/a"</noscript><iframe><img src="/b"</noembed>`,
      `<noembed><noscript><img src="[http://s/a]"</noscript><iframe><img src="[http://s/b]"</noembed>`,
    ),
    (
      `<iframe><noembed><iframe><xmp></iframe><img src=/a>`,
      `<iframe><noembed><iframe><xmp></iframe><img src=[http://s/a]>`,
    ),
  )
  expect found_in(source) == expected
}

test "a conditional comment ends where any comment does" {
  (start, end) = each(
    ("<!--[if IE]>", "--!>"),
    ("<!--[if IE]><!--[if IE 6]>", "-->"),
    ("<!--[if !IE]><!-->", "<!--<![endif]-->"),
    ("<noscript><!--[if IE]>", "</noscript>"),
    ("<!--[if IE]><noscript>", "<xmp>-->"),
  )
  expect found_in("{start}<img src=/a>{end}<img src=/b>")
    == "{start}<img src=[http://s/a]>{end}<img src=[http://s/b]>"
}

test "only the quoted href of an xml-stylesheet is a reference" {
  source = each(
    `<?xml-stylesheet href=a?>`,
    `<?xml-stylesheet href?><?xml-stylesheet?><?xml-stylesheet `,
    `<?xml-stylesheet href="#a" href="b"?>`,
    `<?xml-stylesheet href="a?>"`,
    `<?xml-stylesheets href="a"?><?xml href="a"?>`,
    `<!-- <?xml-stylesheet href="a"?> -->`,
  )
  expect found_in(source) == source
}

// HTML ends it at the first `>`.
expect found_in(`<?xml-stylesheet href="/a" title="><img src=/b>"?>`)
  == `<?xml-stylesheet href="[http://s/a]" title="><img src=[http://s/b]>"?>`
