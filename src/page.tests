import ./helpers { address_of, marked }

// Returns a page with its references marked, as helpers.marked does it.
pub fn found_in(source: [u8]) -> Text {
  var allowance = reference.unlimited
  marked(source, references(source, address_of("http://s/d/"), edit allowance))
}

pub fn roles_in(source: [u8]) -> List<reference.Role> {
  var allowance = reference.unlimited
  references(source, address_of("http://s/d/"), edit allowance).map(each => each.role)
}

test "links and loaded addresses are found, however they're quoted" {
  (source, expected) = each(
    (`<A HREF = ' a#b '>a</A>`, `<A HREF = ' «http://s/d/a»#b '>a</A>`),
    (`<img/src=/a alt=">"longdesc=/b>`, `<img/src=[http://s/a] alt=">"longdesc=«http://s/b»>`),
    (
      `<td background="/a"><form action=/b>`,
      `<td background="[http://s/a]"><form action=«http://s/b»>`,
    ),
    (`<object data=/a><img data-src=/b>`, `<object data=[http://s/a]><img data-src=[http://s/b]>`),
    (
      `<script src=/a></script><frame src=/b>`,
      `<script src=[http://s/a]></script><frame src=[http://s/b]>`,
    ),
    (`1 < 2 </><noscript><img src=/a>`, `1 < 2 </><noscript><img src=[http://s/a]>`),
    (
      `<!--><img src=/a><!-- --!><img src=/b>`,
      `<!--><img src=[http://s/a]><!-- --!><img src=[http://s/b]>`,
    ),
  )
  expect found_in(source) == expected
}

test "what only looks like a reference isn't one" {
  source = each(
    `src="a" url(a) <p title="<img src=a>" href=a data=a></a href=a>`,
    `<!-- <img src=a> --><?php <img src=a> ?>`,
    `<!-- [if IE]><img src=a>--><!--[IF IE]><img src=a>--><!--[if IE]><!-- <img src=a> -->`,
    `<script>"<img src=a>"<!--<script></script><img src=a></script>`,
    `<TITLE><img src=a></title><textarea></textareas><img src=a>`,
    `<plaintext></plaintext><img src=a>`,
    `<a href><a href=""><a href=#top><a href=mailto:a@b><a href="javascript:go('a')">`,
    `<img src="" src=a><img src=a`,
  )
  expect found_in(source) == source
}

test "character references are decoded, and those outside the address are kept" {
  (source, expected) = each(
    (`<a href="/?a&amp;b&#38;c&copy=d">`, `<a href="«http://s/?a&b&c&copy=d»">`),
    (`<a href="&#104;ttp://t/&eacute;&num;&eacute;">`, `<a href="«http://t/%C3%A9»&num;&eacute;">`),
    (`<p style="a:url(&quot;/\62&quot;)">`, `<p style="a:url(&quot;[http://s/b]&quot;)">`),
    (`<style>a{b:url(/&amp;)}</style>`, `<style>a{b:url([http://s/&amp;])}</style>`),
  )
  expect found_in(source) == expected
}

test "each element that holds raw text hides markup until its end tag" {
  name = each("script", "style", "title", "textarea", "xmp")
  element = "<{name}><img src=/a></{name}>"
  expect found_in("{element}<img src=/b>") == "{element}<img src=[http://s/b]>"
}

test "the first base element changes what relative references mean" {
  expect found_in(`<base target=x><base href=//t/u/><base href=/v/><a href=a>`)
    == `<base target=x><base href=[http://t/u/]><base href=[http://t/v/]><a href=«http://t/u/a»>`
  expect found_in("<base href={each("file:///C:/site/", "http://")}><a href=a>")
    == `<base href=[http://s/d/]><a href=«http://s/d/a»>`
}

test "a base in a template isn't the page's" {
  expect found_in(`<template><base href=//t/></template><a href=a>`)
    == `<template><base href=[http://t/]></template><a href=«http://s/d/a»>`
}

test "the base is the first one that's an HTML element of the page itself" {
  (start, end, counts) = each(
    ("<head>", "</head>", true),
    ("<template></template><div>", "</div>", true),
    ("<svg><template><desc>", "</svg>", true),
    ("<svg>", "</svg>", false),
    ("<noscript>", "</noscript>", false),
    ("<iframe srcdoc='", "'></iframe>", false),
    ("<template><template></template>", "</template>", false),
    ("<template><table><td>", "</template>", false),
  )
  paragraphs = if start == "<svg>" { "" } else { each("", "<p>".repeat(2000)) }
  expect found_in("{start}{paragraphs}<base href=//first/>{end}<base href=//second/><a href=a>")
    .ends_with("«http://{if counts { "first" } else { "second" }}/a»>")
}

test "SVG has references of its own, and no raw text" {
  (source, expected) = each(
    (
      `<svg><a xlink:href=/a><use href=/b#c fill=url(/d)>`,
      `<svg><a xlink:href=«http://s/a»><use href=[http://s/b]#c fill=url([http://s/d])>`,
    ),
    (`<svg><script/><title/><image href=/a>`, `<svg><script/><title/><image href=[http://s/a]>`),
    (
      `<svg><style>url(&quot;/a&quot;)<![CDATA[>url(/b)]]></style>url(/c)`,
      `<svg><style>url(&quot;[http://s/a]&quot;)<![CDATA[>url([http://s/b])]]></style>url(/c)`,
    ),
    (`<svg><style><img src=/a>url(/b)`, `<svg><style><img src=[http://s/a]>url(/b)`),
    (`<![CDATA[><img src=/a>]]>`, `<![CDATA[><img src=[http://s/a]>]]>`),
  )
  expect found_in(source) == expected
}

test "an SVG style's character references are decoded as text's are" {
  expect found_in(`<svg><style>@import &quothttp://live/&quot;`)
    == `<svg><style>@import &quot[http://live/]&quot;`
}

test "a noscript's contents are read as a browser without scripts reads them" {
  expect found_in(`<base href=//t/><noscript><noscript><img src="a"</NOSCRIPT >`)
    == `<base href=[http://t/]><noscript><noscript><img src="[http://t/a]"</NOSCRIPT >`

  many = "<noscript>".repeat(100_000)
  expect found_in(many + "<img src=/a>") == many + "<img src=[http://s/a]>"
}

test "an iframe that isn't closed in a noscript doesn't hide the rest of the page" {
  expect found_in(`<noscript><iframe src="/a"/></noscript><img src=//live/>`)
    == `<noscript><iframe src="[http://s/a]"/></noscript><img src=[http://live/]>`
}

test "a fallback inside another ends at the first end tag of either" {
  (source, expected) = each(
    (
      `<noframes><iframe><script></iframe ><img src=/a></noframes>`,
      `<noframes><iframe><script></iframe ><img src=[http://s/a]></noframes>`,
    ),
    (
      `<noembed><noscript><img src="/a"</noscript><iframe><img src="/b"</noembed>`,
      `<noembed><noscript><img src="[http://s/a]"</noscript><iframe><img src="[http://s/b]"</noembed>`,
    ),
    (
      `<iframe><noembed><iframe><xmp></iframe><img src=/a>`,
      `<iframe><noembed><iframe><xmp></iframe><img src=[http://s/a]>`,
    ),
  )
  expect found_in(source) == expected
}

test "a conditional comment ends where any comment does" {
  (start, end) = each(
    ("<!--[if IE]>", "--!>"),
    ("<!--[if IE]><!--[if IE 6]>", "-->"),
    ("<!--[if !IE]><!-->", "<!--<![endif]-->"),
    ("<noscript><!--[if IE]>", "</noscript>"),
    ("<!--[if IE]><noscript>", "<xmp>-->"),
  )
  expect found_in("{start}<img src=/a>{end}<img src=/b>")
    == "{start}<img src=[http://s/a]>{end}<img src=[http://s/b]>"
}

test "only the quoted href of an xml-stylesheet is a reference" {
  source = each(
    `<?xml-stylesheet href=a?>`,
    `<?xml-stylesheet href?><?xml-stylesheet?><?xml-stylesheet `,
    `<?xml-stylesheet href="#a" href="b"?>`,
    `<?xml-stylesheet href="a?>"`,
    `<?xml-stylesheets href="a"?><?xml href="a"?>`,
    `<!-- <?xml-stylesheet href="a"?> -->`,
  )
  expect found_in(source) == source
}

// HTML ends it at the first `>`.
expect found_in(`<?xml-stylesheet href="/a" title="><img src=/b>"?>`)
  == `<?xml-stylesheet href="[http://s/a]" title="><img src=[http://s/b]>"?>`
