import ./page { found_in, roles_in }

test "no attribute that a browser loads from is missed, or taken for a link" {
  start = each(
    "<embed src=",
    "<iframe src=",
    "<table background=",
    "<video poster=",
    "<img lowsrc=",
    "<img dynsrc=",
    "<applet codebase=",
    "<param name=src value=",
    "<param name=url value=",
    "<param name=filename value=",
    "<source data-src=",
    "<iframe data-src=",
    "<img data-srcset=",
    "<source data-srcset=",
  )
  expect found_in("{start}/a>") == "{start}[http://s/a]>"
}

test "each attribute that a reader may follow is a link" {
  start = each(
    "<area href=",
    "<button formaction=",
    "<input formaction=",
    "<blockquote cite=",
    "<q cite=",
    "<ins cite=",
    "<del cite=",
    "<frame longdesc=",
  )
  expect found_in("{start}/a>") == "{start}«http://s/a»>"
}

// Attributes that are addresses on these elements, and can mean anything on another.
const homes_of_attributes: [(Str, Str)] = [
  ("background", "body table colgroup col thead tbody tfoot tr td th layer ilayer"),
  ("href", "a area link base"),
  ("action", "form"),
  ("formaction", "button input"),
  ("cite", "blockquote q ins del"),
  ("data", "object"),
  ("codebase", "applet"),
  ("srcset", "img image source amp-img"),
]

test "an attribute is only a reference on the elements where it's an address" {
  (name, homes) = homes_of_attributes[each(0..homes_of_attributes.size)]
  elements = homes_of_attributes.map(pair => pair.1).join(" ") + " div font my-player"
  for element in elements.words() {
    source = "<{element} {name}=/a>"
    expect (found_in(source) != source) == homes.words().has(element)
  }
}

test "a custom element's background color is left alone" {
  source = `<lottie-player background="transparent">`
  expect found_in(source) == source
}

test "whatever may be an image or a style sheet counts as one" {
  source = each(
    `<img src=a>`,
    `<img srcset=a>`,
    `<img lowsrc=a>`,
    `<img data-src=a>`,
    `<image src=a>`,
    `<input type=image src=a>`,
    `<amp-img src=a>`,
    `<video poster=a>`,
    `<layer background=a>`,
    `<source srcset=a>`,
    `<source data-srcset=a>`,
    `<source data-src=a type=image/webp>`,
    `<object data=a type=" IMAGE/png">`,
    `<embed type=image/svg+xml src=a>`,
    `<iframe style="background:url(a)">`,
    `<iframe srcdoc="<img src=a>">`,
    `<link href=a rel="alternate StyleSheet">`,
    `<link href=a rel="preconnect stylesheet" as=script>`,
    `<link href=a rel="shortcut icon">`,
    `<link href=a rel=apple-touch-startup-image>`,
    `<link href=a rel=preload as=Image>`,
    `<link href=a rel=preload as=style>`,
    `<link href=a rel=prefetch>`,
    `<link imagesrcset=a rel=preload>`,
    `<?xml-stylesheet href="a"?>`,
    `<style>@import "a"</style>`,
    `<meta property=og:image content=a>`,
    `<meta property=og:image http-equiv=refresh content=a>`,
    `<svg><image href=a>`,
    `<svg><use xlink:href=a#b>`,
    `<svg><set attributeName=href to=a>`,
    `<svg><animate attributeName=href values=a>`,
  )
  expect roles_in(source) == [:image_or_style]
}

test "a script, a frame, a player or a refresh is an embed" {
  source = each(
    `<script src=a>`,
    `<svg><script href=a>`,
    `<iframe src=a>`,
    `<iframe data-src=a>`,
    `<iframe srcdoc="<frame src=a>">`,
    `<layer src=a>`,
    `<ilayer src=a>`,
    `<video src=a>`,
    `<audio src=a>`,
    `<source src=a type=video/mp4>`,
    `<track src=a>`,
    `<bgsound src=a>`,
    `<img dynsrc=a>`,
    `<embed src=a type=application/x-shockwave-flash>`,
    `<object data=a>`,
    `<param name=movie value=a>`,
    `<applet codebase=a>`,
    `<link href=a rel=preconnect>`,
    `<link href=a rel=modulepreload>`,
    `<link href=a rel=preload as=font>`,
    `<meta http-equiv=refresh content="0;url=a">`,
    `<meta property=og:image http-equiv=refresh content="0;url=a">`,
  )
  expect roles_in(source) == [:embed]
}

test "a link element is loaded unless it only leads to another page" {
  expect found_in(`<link href=/a rel=Canonical>`) == `<link href=«http://s/a» rel=Canonical>`
  rel = each("stylesheet", "alternate STYLESHEET", "&#115;tylesheet", "shortcut icon", "new")
  expect found_in("<link href=/a rel='{rel}'>") == "<link href=[http://s/a] rel='{rel}'>"
}

test "no relation that a browser fetches is taken for a link, even beside one that is" {
  rel = each(
    "stylesheet",
    "icon",
    "apple-touch-icon",
    "mask-icon",
    "manifest",
    "preload",
    "modulepreload",
    "prefetch",
    "prerender",
    "preconnect",
    "dns-prefetch",
  )
  start = "<link rel='{each("", "next ")}{rel}' href="
  expect found_in("{start}/a>") == "{start}[http://s/a]>"
}

test "a meta's content is an image just when its property or name says so" {
  (key, is_image) = each(
    ("og:image", true),
    ("OG:IMAGE:URL", true),
    ("og:image:secure_url", true),
    ("Twitter&colon;Image", true),
    ("og:image:width", false),
    ("twitter:image:alt", false),
    ("og:url", false),
  )
  other = each("", " name=a property=a", " http-equiv=refresh")
  start = "<meta {each("property", "name")}={key}{other} content="
  expect found_in("{start}/a>") == if is_image { "{start}[http://s/a]>" } else { "{start}/a>" }
  expect found_in("<p property={key} content=/a>") == "<p property={key} content=/a>"
}

expect found_in(`<meta name=og:image http-equiv=refresh content=0;/a>`)
  == `<meta name=og:image http-equiv=refresh content=0;[http://s/a]>`

expect found_in(`<param name=Movie value=/a><param name=quality value=high><meta content="0;a">`)
  == `<param name=Movie value=[http://s/a]><param name=quality value=high><meta content="0;a">`

// What comes before and after some markup, and whether it makes an image of a <source> and of a
// <param> there. That's none if it leaves it to what's further out.
data Wrapper { start: Str, end: Str, source: Bool? = none, param: Bool? = none }

const wrappers: [Wrapper] = [
  Wrapper { start: "<Picture>", end: "</picture>", source: true },
  Wrapper { start: "<video>", end: "</video>", source: false },
  Wrapper { start: "<audio type=image/png>", end: "</audio>", source: false },
  Wrapper { start: "<object TYPE=' Image&sol;png' type=a>", end: "</object>", param: true },
  Wrapper { start: "<object type=video/mp4 type=image/png>", end: "</object>", param: false },
  Wrapper { start: "<object>", end: "</object>", param: false },
  Wrapper { start: "<applet type=image/png>", end: "</applet>", param: false },
  Wrapper { start: "<div><b>", end: "</b></div>" },
  Wrapper { start: "<svg><foreignObject>", end: "</foreignObject></svg>" },
  Wrapper { start: "<noscript>", end: "</noscript>" },
  Wrapper { start: "<!--[if IE]>", end: "<![endif]-->" },
]

type Move = enter(u8) | leave

test "a source or a param is an image just when the element that it belongs to is" (
  moves: List<Move>,
) {
  tags = "<source src=a><source type={each("video/mp4", "x")} data-src=a><param name=src value=a>"
  var source = "", open = List<Wrapper>(), expected = List<Bool>()
  for move in moves {
    match move {
      :enter(choice) => {
        wrapper = wrappers[choice % wrappers.size]
        if wrapper.end is "</noscript>" | "<![endif]-->" and open.has(wrapper) { continue }
        source += wrapper.start
        open.push(wrapper)
      }
      :leave => source += open.pop()?.end else ""
    }

    is_image = open.filter_map(each => each.source).last() else false
    source += tags
    expected += [is_image, is_image, open.filter_map(each => each.param).last() else false]
  }

  expect roles_in(source).map(role => role is :image_or_style) == expected
}

// The attributes that README.md says a script loads from, the one that each is copied to, and the
// elements where it is.
const lazy_attributes: [(Str, Str, Str)] = [
  ("data-src", "src", "img script frame iframe layer ilayer embed"),
  ("data-src", "src", "audio video source track bgsound"),
  ("data-original", "src", "img"),
  ("data-lazy-src", "src", "img"),
  ("data-srcset", "srcset", "img source"),
  ("data-lazy-srcset", "srcset", "img"),
]

test "a lazy attribute is read as the one that it's copied to, on its own elements alone" {
  (lazy, plain, _) = lazy_attributes[each(0..lazy_attributes.size)]
  homes = lazy_attributes.filter(row => row.0 == lazy).map(row => row.2).join(" ")
  elements = lazy_attributes.map(row => row.2).join(" ") + " object input div amp-img my-player"
  rest = "='/a#b 1x, /c 2x'{each("", " type=image/png", " type=video/mp4")}>"
  for element in elements.words() {
    (source, copied) = ("<{element} {lazy}{rest}", "<{element} {plain}{rest}")
    if homes.words().has(element) {
      expect found_in(source).replace(lazy, plain) == found_in(copied)
      expect roles_in(source) == roles_in(copied) and not roles_in(source).is_empty()
    } else {
      expect found_in(source) == source
    }
  }
}

test "each SVG property that can hold a url() is read as CSS" {
  name = each(
    "fill",
    "stroke",
    "filter",
    "mask",
    "clip-path",
    "cursor",
    "marker-start",
    "marker-mid",
    "marker-end",
  )
  expect found_in("<svg><g {name}=url(/a)>") == "<svg><g {name}=url([http://s/a])>"
}

test "an image that an SVG animation puts in is found" {
  start = `<svg><image><set attributeName=href to=`
  expect found_in("{start}//live/a />") == "{start}[http://live/a] />"
}

test "every candidate in a srcset is found" {
  (value, expected) = each(
    (`/a 1x,/b#c 2x`, `[http://s/a] 1x,[http://s/b]#c 2x`),
    (` ,/a,b,, /c`, ` ,[http://s/a,b],, [http://s/c]`),
    (
      `data:image/gif;base64,AA 1w, /a (b, c), /d`,
      `data:image/gif;base64,AA 1w, [http://s/a] (b, c), [http://s/d]`,
    ),
  )
  element = each("img", "image", "source")  // A browser reads <image> as <img>.
  expect found_in("<{element} srcset='{value}'>") == "<{element} srcset='{expected}'>"
}

test "a refresh is found in each of its forms" {
  (value, expected) = each(
    (`0;URL=/a#b`, `0;URL=[http://s/a]#b`),
    (` 1.5 , url = '/a' b`, ` 1.5 , url = '[http://s/a]' b`),
    (`0 urls`, `0 [http://s/d/urls]`),
    (`30`, `30`),
    (`30;`, `30;`),
    (`5s`, `5s`),
    (`url=/a`, `url=/a`),
  )
  expect found_in("<meta content=\"{value}\" http-equiv=Refresh>")
    == "<meta content=\"{expected}\" http-equiv=Refresh>"
}
