import ./helpers { address_of, marked }

fn found_in(source: [u8]) -> Text {
  var allowance = reference.unlimited
  marked(source, references(source, address_of("http://s/d/"), edit allowance))
}

test "links and embeds are found, however they're quoted" {
  (source, expected) = each(
    (`<A HREF = ' a#b '>a</A>`, `<A HREF = ' «http://s/d/a»#b '>a</A>`),
    (`<img/src=/a alt=">"longdesc=/b>`, `<img/src=[http://s/a] alt=">"longdesc=«http://s/b»>`),
    (
      `<td background="/a"><form action=/b>`,
      `<td background="[http://s/a]"><form action=«http://s/b»>`,
    ),
    (`<object data=/a><img data-src=/b>`, `<object data=[http://s/a]><img data-src=[http://s/b]>`),
    (
      `<script src=/a></script><frame src=/b>`,
      `<script src=[http://s/a]></script><frame src=[http://s/b]>`,
    ),
    (`1 < 2 </><noscript><img src=/a>`, `1 < 2 </><noscript><img src=[http://s/a]>`),
    (
      `<!--><img src=/a><!-- --!><img src=/b>`,
      `<!--><img src=[http://s/a]><!-- --!><img src=[http://s/b]>`,
    ),
  )
  expect found_in(source) == expected
}

test "a link element is loaded unless it only leads to another page" {
  expect found_in(`<link href=/a rel=Canonical>`) == `<link href=«http://s/a» rel=Canonical>`
  rel = each("stylesheet", "alternate STYLESHEET", "&#115;tylesheet", "shortcut icon", "new")
  expect found_in("<link href=/a rel='{rel}'>") == "<link href=[http://s/a] rel='{rel}'>"
}

fn roles_in(source: [u8]) -> List<reference.Role> {
  var allowance = reference.unlimited
  references(source, address_of("http://s/d/"), edit allowance).map(each => each.role)
}

test "whatever may be an image or a style sheet counts as one" {
  source = each(
    `<img src=a>`,
    `<img srcset=a>`,
    `<img lowsrc=a>`,
    `<img data-src=a>`,
    `<image src=a>`,
    `<input type=image src=a>`,
    `<amp-img src=a>`,
    `<video poster=a>`,
    `<layer background=a>`,
    `<source srcset=a>`,
    `<source data-srcset=a>`,
    `<source data-src=a type=image/webp>`,
    `<object data=a type=" IMAGE/png">`,
    `<embed type=image/svg+xml src=a>`,
    `<iframe style="background:url(a)">`,
    `<iframe srcdoc="<img src=a>">`,
    `<link href=a rel="alternate StyleSheet">`,
    `<link href=a rel="preconnect stylesheet" as=script>`,
    `<link href=a rel="shortcut icon">`,
    `<link href=a rel=apple-touch-startup-image>`,
    `<link href=a rel=preload as=Image>`,
    `<link href=a rel=preload as=style>`,
    `<link href=a rel=prefetch>`,
    `<link imagesrcset=a rel=preload>`,
    `<?xml-stylesheet href="a"?>`,
    `<style>@import "a"</style>`,
    `<meta property=og:image content=a>`,
    `<meta property=og:image http-equiv=refresh content=a>`,
    `<svg><image href=a>`,
    `<svg><use xlink:href=a#b>`,
    `<svg><set attributeName=href to=a>`,
    `<svg><animate attributeName=href values=a>`,
  )
  expect roles_in(source) == [:image_or_style]
}

test "a script, a frame, a player or a refresh is an embed" {
  source = each(
    `<script src=a>`,
    `<svg><script href=a>`,
    `<iframe src=a>`,
    `<iframe data-src=a>`,
    `<iframe srcdoc="<frame src=a>">`,
    `<layer src=a>`,
    `<ilayer src=a>`,
    `<video src=a>`,
    `<audio src=a>`,
    `<source src=a type=video/mp4>`,
    `<track src=a>`,
    `<bgsound src=a>`,
    `<img dynsrc=a>`,
    `<embed src=a type=application/x-shockwave-flash>`,
    `<object data=a>`,
    `<param name=movie value=a>`,
    `<applet codebase=a>`,
    `<link href=a rel=preconnect>`,
    `<link href=a rel=modulepreload>`,
    `<link href=a rel=preload as=font>`,
    `<meta http-equiv=refresh content="0;url=a">`,
    `<meta property=og:image http-equiv=refresh content="0;url=a">`,
  )
  expect roles_in(source) == [:embed]
}

// What comes before and after some markup, and whether it makes an image of a <source> and of a
// <param> there. That's none if it leaves it to what's further out.
data Wrapper { start: Str, end: Str, source: Bool? = none, param: Bool? = none }

const wrappers: [Wrapper] = [
  Wrapper { start: "<Picture>", end: "</picture>", source: true },
  Wrapper { start: "<video>", end: "</video>", source: false },
  Wrapper { start: "<audio type=image/png>", end: "</audio>", source: false },
  Wrapper { start: "<object TYPE=' Image&sol;png' type=a>", end: "</object>", param: true },
  Wrapper { start: "<object type=video/mp4 type=image/png>", end: "</object>", param: false },
  Wrapper { start: "<object>", end: "</object>", param: false },
  Wrapper { start: "<applet type=image/png>", end: "</applet>", param: false },
  Wrapper { start: "<div><b>", end: "</b></div>" },
  Wrapper { start: "<svg><foreignObject>", end: "</foreignObject></svg>" },
  Wrapper { start: "<noscript>", end: "</noscript>" },
  Wrapper { start: "<!--[if IE]>", end: "<![endif]-->" },
]

type Move = enter(u8) | leave

test "a source or a param is an image just when the element that it belongs to is" (
  moves: List<Move>,
) {
  tags = "<source src=a><source type={each("video/mp4", "x")} data-src=a><param name=src value=a>"
  var source = "", open = List<Wrapper>(), expected = List<Bool>()
  for move in moves {
    match move {
      :enter(choice) => {
        wrapper = wrappers[choice % wrappers.size]
        if wrapper.end is "</noscript>" | "<![endif]-->" and open.has(wrapper) { continue }
        source += wrapper.start
        open.push(wrapper)
      }
      :leave => source += open.pop()?.end else ""
    }

    is_image = open.filter_map(each => each.source).last() else false
    source += tags
    expected += [is_image, is_image, open.filter_map(each => each.param).last() else false]
  }

  expect roles_in(source).map(role => role is :image_or_style) == expected
}

test "a picture or an image's object lasts until it's closed, however much is in it" {
  (start, tag, end) = each(
    ("<picture>", "<source src=a>", "</picture>"),
    ("<div><picture>", "<source src=a>", "</div>"),
    ("<object type=image/png>", "<param name=src value=a>", "</object>"),
  )
  inside = if start.starts_with("<div>") {
    "<i>"
  } else {
    each("<i>".repeat(2000), "<i>".repeat(2000) + "</i>".repeat(2000), "<!--[if IE 9]><video>-->")
  }

  expect roles_in(start + inside + tag + end + tag) == [:image_or_style, :embed]
  expect roles_in("{start}<iframe srcdoc='{tag}'>") == [:embed]
}

test "character references are decoded, and those outside the address are kept" {
  (source, expected) = each(
    (`<a href="/?a&amp;b&#38;c&copy=d">`, `<a href="«http://s/?a&b&c&copy=d»">`),
    (`<a href="&#104;ttp://t/&eacute;&num;&eacute;">`, `<a href="«http://t/%C3%A9»&num;&eacute;">`),
    (`<p style="a:url(&quot;/\62&quot;)">`, `<p style="a:url(&quot;[http://s/b]&quot;)">`),
    (`<style>a{b:url(/&amp;)}</style>`, `<style>a{b:url([http://s/&amp;])}</style>`),
  )
  expect found_in(source) == expected
}

test "every candidate in a srcset is found" {
  (value, expected) = each(
    (`/a 1x,/b#c 2x`, `[http://s/a] 1x,[http://s/b]#c 2x`),
    (` ,/a,b,, /c`, ` ,[http://s/a,b],, [http://s/c]`),
    (
      `data:image/gif;base64,AA 1w, /a (b, c), /d`,
      `data:image/gif;base64,AA 1w, [http://s/a] (b, c), [http://s/d]`,
    ),
  )
  element = each("img", "image", "source")  // A browser reads <image> as <img>.
  expect found_in("<{element} srcset='{value}'>") == "<{element} srcset='{expected}'>"
}

test "a refresh is found in each of its forms" {
  (value, expected) = each(
    (`0;URL=/a#b`, `0;URL=[http://s/a]#b`),
    (` 1.5 , url = '/a' b`, ` 1.5 , url = '[http://s/a]' b`),
    (`0 urls`, `0 [http://s/d/urls]`),
    (`30`, `30`),
    (`30;`, `30;`),
    (`5s`, `5s`),
    (`url=/a`, `url=/a`),
  )
  expect found_in("<meta content=\"{value}\" http-equiv=Refresh>")
    == "<meta content=\"{expected}\" http-equiv=Refresh>"
}

expect found_in(`<param name=Movie value=/a><param name=quality value=high><meta content="0;a">`)
  == `<param name=Movie value=[http://s/a]><param name=quality value=high><meta content="0;a">`

test "SVG has references of its own, and no raw text" {
  (source, expected) = each(
    (
      `<svg><a xlink:href=/a><use href=/b#c fill=url(/d)>`,
      `<svg><a xlink:href=«http://s/a»><use href=[http://s/b]#c fill=url([http://s/d])>`,
    ),
    (`<svg><script/><title/><image href=/a>`, `<svg><script/><title/><image href=[http://s/a]>`),
    (
      `<svg><style>url(&quot;/a&quot;)<![CDATA[>url(/b)]]></style>url(/c)`,
      `<svg><style>url(&quot;[http://s/a]&quot;)<![CDATA[>url([http://s/b])]]></style>url(/c)`,
    ),
    (`<svg><style><img src=/a>url(/b)`, `<svg><style><img src=[http://s/a]>url(/b)`),
    (`<![CDATA[><img src=/a>]]>`, `<![CDATA[><img src=[http://s/a]>]]>`),
  )
  expect found_in(source) == expected
}

test "CDATA is text in an SVG title, but not in the HTML there" {
  cdata = `<![CDATA[><img src=/a>]]>`
  expect found_in("<svg><title><b></b>{cdata}") == "<svg><title><b></b>{cdata}"
  expect found_in("<svg><title><b>{cdata}") == `<svg><title><b><![CDATA[><img src=[http://s/a]>]]>`

  // The last title is HTML's, so it holds the rest as text.
  source = `<svg><title><a><![CDATA[><title>]]><img src=/a>`
  expect found_in(source) == source
}

test "HTML's rules apply again after SVG, and in its foreignObject" {
  before = each(
    `<svg/>`,
    `<svg><svg></svg></svg>`,
    `<math><p>`,
    `<svg></p>`,
    `<svg><font size=1>`,
    `<svg><foreignObject>`,
    `<svg><title><title></title>`,
    `<svg><math><math></svg>`,
  )
  source = before + `<use href=a><script/><img src=a></script>`
  expect found_in(source) == source
}

test "an end tag closes all the SVG inside its element, but none outside an HTML element" {
  closed = `<svg><svg><title><svg><svg></title><img></svg><title><img src=/a>`
  expect found_in(closed) == closed

  open = `<svg><desc><b><math><math></svg>`
  expect found_in(open + "<use href=/a>") == open + "<use href=[http://s/a]>"

  // The paragraph is still open, so the last title is HTML's, and holds the rest as text.
  ignored = `<svg><style><svg><title><p style=<img src=http://live/a></svg><title>`
  expect found_in(ignored + "<img src=/b>").ends_with("<title><img src=/b>")
}

test "the first base element changes what relative references mean" {
  expect found_in(`<base target=x><base href=//t/u/><base href=/v/><a href=a>`)
    == `<base target=x><base href=[http://t/u/]><base href=[http://t/v/]><a href=«http://t/u/a»>`
  expect found_in("<base href={each("file:///C:/site/", "http://")}><a href=a>")
    == `<base href=[http://s/d/]><a href=«http://s/d/a»>`
}

test "what only looks like a reference isn't one" {
  source = each(
    `src="a" url(a) <p title="<img src=a>" href=a data=a></a href=a>`,
    `<!-- <img src=a> --><?php <img src=a> ?>`,
    `<!-- [if IE]><img src=a>--><!--[IF IE]><img src=a>--><!--[if IE]><!-- <img src=a> -->`,
    `<script>"<img src=a>"<!--<script></script><img src=a></script>`,
    `<TITLE><img src=a></title><textarea></textareas><img src=a>`,
    `<plaintext></plaintext><img src=a>`,
    `<a href><a href=""><a href=#top><a href=mailto:a@b><a href="javascript:go('a')">`,
    `<img src="" src=a><img src=a`,
  )
  expect found_in(source) == source
}

test "each attribute that a browser loads from is an embed" {
  start = each(
    "<embed src=",
    "<iframe src=",
    "<table background=",
    "<video poster=",
    "<img lowsrc=",
    "<img dynsrc=",
    "<applet codebase=",
    "<param name=src value=",
    "<param name=url value=",
    "<param name=filename value=",
    "<source data-src=",
    "<iframe data-src=",
    "<img data-srcset=",
    "<source data-srcset=",
  )
  expect found_in("{start}/a>") == "{start}[http://s/a]>"
}

test "each SVG property that can hold a url() is read as CSS" {
  name = each(
    "fill",
    "stroke",
    "filter",
    "mask",
    "clip-path",
    "cursor",
    "marker-start",
    "marker-mid",
    "marker-end",
  )
  expect found_in("<svg><g {name}=url(/a)>") == "<svg><g {name}=url([http://s/a])>"
}

test "each relation that a browser fetches is an embed, beside any other" {
  rel = each(
    "stylesheet",
    "icon",
    "apple-touch-icon",
    "mask-icon",
    "manifest",
    "preload",
    "modulepreload",
    "prefetch",
    "prerender",
    "preconnect",
    "dns-prefetch",
  )
  start = "<link rel='{each("", "next ")}{rel}' href="
  expect found_in("{start}/a>") == "{start}[http://s/a]>"
}

test "each attribute that a reader may follow is a link" {
  start = each(
    "<area href=",
    "<button formaction=",
    "<input formaction=",
    "<blockquote cite=",
    "<q cite=",
    "<ins cite=",
    "<del cite=",
    "<frame longdesc=",
  )
  expect found_in("{start}/a>") == "{start}«http://s/a»>"
}

test "each element that holds raw text hides markup until its end tag" {
  name = each("script", "style", "title", "textarea", "xmp")
  element = "<{name}><img src=/a></{name}>"
  expect found_in("{element}<img src=/b>") == "{element}<img src=[http://s/b]>"
}

test "a custom element's background color is left alone" {
  source = `<lottie-player background="transparent">`
  expect found_in(source) == source
}

// Attributes that are addresses on these elements, and can mean anything on another.
const homes_of_attributes: [(Str, Str)] = [
  ("background", "body table colgroup col thead tbody tfoot tr td th layer ilayer"),
  ("href", "a area link base"),
  ("action", "form"),
  ("formaction", "button input"),
  ("cite", "blockquote q ins del"),
  ("data", "object"),
  ("codebase", "applet"),
  ("srcset", "img image source amp-img"),
]

test "an attribute is only a reference on the elements where it's an address" {
  (name, homes) = homes_of_attributes[each(0..homes_of_attributes.size)]
  elements = homes_of_attributes.map(pair => pair.1).join(" ") + " div font my-player"
  for element in elements.words() {
    source = "<{element} {name}=/a>"
    expect (found_in(source) != source) == homes.words().has(element)
  }
}

// The attributes that README.md says a script loads from, the one that each is copied to, and the
// elements where it is.
const lazy_attributes: [(Str, Str, Str)] = [
  ("data-src", "src", "img script frame iframe layer ilayer embed"),
  ("data-src", "src", "audio video source track bgsound"),
  ("data-original", "src", "img"),
  ("data-lazy-src", "src", "img"),
  ("data-srcset", "srcset", "img source"),
  ("data-lazy-srcset", "srcset", "img"),
]

test "a lazy attribute is read as the one that it's copied to, on its own elements alone" {
  (lazy, plain, _) = lazy_attributes[each(0..lazy_attributes.size)]
  homes = lazy_attributes.filter(row => row.0 == lazy).map(row => row.2).join(" ")
  elements = lazy_attributes.map(row => row.2).join(" ") + " object input div amp-img my-player"
  rest = "='/a#b 1x, /c 2x'{each("", " type=image/png", " type=video/mp4")}>"
  for element in elements.words() {
    (source, copied) = ("<{element} {lazy}{rest}", "<{element} {plain}{rest}")
    if homes.words().has(element) {
      expect found_in(source).replace(lazy, plain) == found_in(copied)
      expect roles_in(source) == roles_in(copied) and not roles_in(source).is_empty()
    } else {
      expect found_in(source) == source
    }
  }
}

test "an image that an SVG animation puts in is found" {
  start = `<svg><image><set attributeName=href to=`
  expect found_in("{start}//live/a />") == "{start}[http://live/a] />"
}

test "an iframe that isn't closed in a noscript doesn't hide the rest of the page" {
  expect found_in(`<noscript><iframe src="/a"/></noscript><img src=//live/>`)
    == `<noscript><iframe src="[http://s/a]"/></noscript><img src=[http://live/]>`
}

test "a noscript's contents are read as a browser without scripts reads them" {
  expect found_in(`<base href=//t/><noscript><noscript><img src="a"</NOSCRIPT >`)
    == `<base href=[http://t/]><noscript><noscript><img src="[http://t/a]"</NOSCRIPT >`

  many = "<noscript>".repeat(100_000)
  expect found_in(many + "<img src=/a>") == many + "<img src=[http://s/a]>"
}

test "a script after SVG that an outer end tag closed is still a script" {
  start = `<div><svg></div><script>"<img src=a><!--"</script>`
  expect found_in(start + "<img src=//live/>") == start + "<img src=[http://live/]>"
}

// A self-closed script hides what follows it in HTML, and nothing in SVG or MathML.
fn is_html_after(start: Str) -> Bool { found_in(start + "<script/><g src=/a>").ends_with("/a>") }

test "an outer end tag ends SVG or MathML just when it closes an element" {
  (before, end_tag, closes) = each(
    ("<div>", "div", true),
    ("<my-icon><i>", "my-icon", true),
    ("<ul><li>a<li>", "ul", true),
    ("<a><div>", "a", true),
    ("<b><div></b>", "div", true),
    ("<h1>", "h2", true),
    ("<table><tr><td><object>", "tr", true),
    ("<template><table><td>", "template", true),
    ("", "div", false),
    ("<div></div>", "div", false),
    ("<img>", "img", false),
    ("<body>", "body", false),
    ("<form>", "form", false),
    ("<span><div>", "span", false),
    ("<div><table><td>", "div", false),
    ("<div><svg><desc>", "div", false),
  )
  earlier = each("", "<p>".repeat(2000))
  foreign = each("<svg>", "<math>") + each("", "<g/>", "<g><g>")
  expect is_html_after("{earlier}{before}{foreign}</{end_tag}>") == closes
}

test "an element holds HTML just when it does in its own language" {
  root = each("svg", "math")
  (element, language) = each(
    ("foreignObject", "svg"),
    ("desc", "svg"),
    ("title", "svg"),
    ("mi", "math"),
    ("mo", "math"),
    ("mn", "math"),
    ("ms", "math"),
    ("mtext", "math"),
    ("annotation-xml encoding=Text/HTML", "math"),
    ("annotation-xml encoding=application/xhtml+xml", "math"),
    ("annotation-xml", "neither"),
    ("mi><mglyph", "neither"),
    ("svg><desc", "svg"),
    ("annotation-xml><svg><desc", root),
  )
  expect is_html_after("<{root}><{element}>") == (root == language)
}

test "SVG stays open until its end tag, however deep it was" {
  inside = each(
    "<g>".repeat(2000),
    "<g>".repeat(2000) + "</g>".repeat(2000),
    "<foreignObject><p>a<div>b</div></foreignObject>",
  )
  expect not is_html_after("<svg>{inside}")
  expect is_html_after("<svg>{inside}</svg>")
}

test "a base in a template isn't the page's" {
  expect found_in(`<template><base href=//t/></template><a href=a>`)
    == `<template><base href=[http://t/]></template><a href=«http://s/d/a»>`
}

test "the base is the first one that's an HTML element of the page itself" {
  (start, end, counts) = each(
    ("<head>", "</head>", true),
    ("<template></template><div>", "</div>", true),
    ("<svg><template><desc>", "</svg>", true),
    ("<svg>", "</svg>", false),
    ("<noscript>", "</noscript>", false),
    ("<iframe srcdoc='", "'></iframe>", false),
    ("<template><template></template>", "</template>", false),
    ("<template><table><td>", "</template>", false),
  )
  paragraphs = if start == "<svg>" { "" } else { each("", "<p>".repeat(2000)) }
  expect found_in("{start}{paragraphs}<base href=//first/>{end}<base href=//second/><a href=a>")
    .ends_with("«http://{if counts { "first" } else { "second" }}/a»>")
}

test "an SVG style's character references are decoded as text's are" {
  expect found_in(`<svg><style>@import &quothttp://live/&quot;`)
    == `<svg><style>@import &quot[http://live/]&quot;`
}

test "a fallback inside another ends at the first end tag of either" {
  (source, expected) = each(
    (
      `<noframes><iframe><script></iframe ><img src=/a></noframes>`,
      `<noframes><iframe><script></iframe ><img src=[http://s/a]></noframes>`,
    ),
    (
      `<noembed><noscript><img src="/a"</noscript><iframe><img src="/b"</noembed>`,
      `<noembed><noscript><img src="[http://s/a]"</noscript><iframe><img src="[http://s/b]"</noembed>`,
    ),
    (
      `<iframe><noembed><iframe><xmp></iframe><img src=/a>`,
      `<iframe><noembed><iframe><xmp></iframe><img src=[http://s/a]>`,
    ),
  )
  expect found_in(source) == expected
}

test "a conditional comment ends where any comment does" {
  (start, end) = each(
    ("<!--[if IE]>", "--!>"),
    ("<!--[if IE]><!--[if IE 6]>", "-->"),
    ("<!--[if !IE]><!-->", "<!--<![endif]-->"),
    ("<noscript><!--[if IE]>", "</noscript>"),
    ("<!--[if IE]><noscript>", "<xmp>-->"),
  )
  expect found_in("{start}<img src=/a>{end}<img src=/b>")
    == "{start}<img src=[http://s/a]>{end}<img src=[http://s/b]>"
}

test "a meta's content is an image just when its property or name says so" {
  (key, is_image) = each(
    ("og:image", true),
    ("OG:IMAGE:URL", true),
    ("og:image:secure_url", true),
    ("Twitter&colon;Image", true),
    ("og:image:width", false),
    ("twitter:image:alt", false),
    ("og:url", false),
  )
  other = each("", " name=a property=a", " http-equiv=refresh")
  start = "<meta {each("property", "name")}={key}{other} content="
  expect found_in("{start}/a>") == if is_image { "{start}[http://s/a]>" } else { "{start}/a>" }
  expect found_in("<p property={key} content=/a>") == "<p property={key} content=/a>"
}

expect found_in(`<meta name=og:image http-equiv=refresh content=0;/a>`)
  == `<meta name=og:image http-equiv=refresh content=0;[http://s/a]>`

test "only the quoted href of an xml-stylesheet is a reference" {
  source = each(
    `<?xml-stylesheet href=a?>`,
    `<?xml-stylesheet href?><?xml-stylesheet?><?xml-stylesheet `,
    `<?xml-stylesheet href="#a" href="b"?>`,
    `<?xml-stylesheet href="a?>"`,
    `<?xml-stylesheets href="a"?><?xml href="a"?>`,
    `<!-- <?xml-stylesheet href="a"?> -->`,
  )
  expect found_in(source) == source
}

// HTML ends it at the first `>`.
expect found_in(`<?xml-stylesheet href="/a" title="><img src=/b>"?>`)
  == `<?xml-stylesheet href="[http://s/a]" title="><img src=[http://s/b]>"?>`
