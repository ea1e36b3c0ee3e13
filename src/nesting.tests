import ./page { found_in, roles_in }

// A self-closed script hides what follows it in HTML, and nothing in SVG or MathML.
fn is_html_after(start: Str) -> Bool { found_in(start + "<script/><g src=/a>").ends_with("/a>") }

test "HTML's rules apply again after SVG, and in its foreignObject" {
  before = each(
    `<svg/>`,
    `<svg><svg></svg></svg>`,
    `<math><p>`,
    `<svg></p>`,
    `<svg><font size=1>`,
    `<svg><foreignObject>`,
    `<svg><title><title></title>`,
    `<svg><math><math></svg>`,
  )
  source = before + `<use href=a><script/><img src=a></script>`
  expect found_in(source) == source
}

test "an element holds HTML just when it does in its own language" {
  root = each("svg", "math")
  (element, language) = each(
    ("foreignObject", "svg"),
    ("desc", "svg"),
    ("title", "svg"),
    ("mi", "math"),
    ("mo", "math"),
    ("mn", "math"),
    ("ms", "math"),
    ("mtext", "math"),
    ("annotation-xml encoding=Text/HTML", "math"),
    ("annotation-xml encoding=application/xhtml+xml", "math"),
    ("annotation-xml", "neither"),
    ("mi><mglyph", "neither"),
    ("svg><desc", "svg"),
    ("annotation-xml><svg><desc", root),
  )
  expect is_html_after("<{root}><{element}>") == (root == language)
}

test "CDATA is text in an SVG title, but not in the HTML there" {
  cdata = `<![CDATA[><img src=/a>]]>`
  expect found_in("<svg><title><b></b>{cdata}") == "<svg><title><b></b>{cdata}"
  expect found_in("<svg><title><b>{cdata}") == `<svg><title><b><![CDATA[><img src=[http://s/a]>]]>`

  // The last title is HTML's, so it holds the rest as text.
  source = `<svg><title><a><![CDATA[><title>]]><img src=/a>`
  expect found_in(source) == source
}

test "an end tag closes all the SVG inside its element, but none outside an HTML element" {
  closed = `<svg><svg><title><svg><svg></title><img></svg><title><img src=/a>`
  expect found_in(closed) == closed

  open = `<svg><desc><b><math><math></svg>`
  expect found_in(open + "<use href=/a>") == open + "<use href=[http://s/a]>"

  // The paragraph is still open, so the last title is HTML's, and holds the rest as text.
  ignored = `<svg><style><svg><title><p style=<img src=http://live/a></svg><title>`
  expect found_in(ignored + "<img src=/b>").ends_with("<title><img src=/b>")
}

test "an outer end tag ends SVG or MathML just when it closes an element" {
  (before, end_tag, closes) = each(
    ("<div>", "div", true),
    ("<my-icon><i>", "my-icon", true),
    ("<ul><li>a<li>", "ul", true),
    ("<a><div>", "a", true),
    ("<b><div></b>", "div", true),
    ("<h1>", "h2", true),
    ("<table><tr><td><object>", "tr", true),
    ("<template><table><td>", "template", true),
    ("", "div", false),
    ("<div></div>", "div", false),
    ("<img>", "img", false),
    ("<body>", "body", false),
    ("<form>", "form", false),
    ("<span><div>", "span", false),
    ("<div><table><td>", "div", false),
    ("<div><svg><desc>", "div", false),
  )
  earlier = each("", "<p>".repeat(2000))
  foreign = each("<svg>", "<math>") + each("", "<g/>", "<g><g>")
  expect is_html_after("{earlier}{before}{foreign}</{end_tag}>") == closes
}

test "a script after SVG that an outer end tag closed is still a script" {
  start = `<div><svg></div><script>"<img src=a><!--"</script>`
  expect found_in(start + "<img src=//live/>") == start + "<img src=[http://live/]>"
}

test "SVG stays open until its end tag, however deep it was" {
  inside = each(
    "<g>".repeat(2000),
    "<g>".repeat(2000) + "</g>".repeat(2000),
    "<foreignObject><p>a<div>b</div></foreignObject>",
  )
  expect not is_html_after("<svg>{inside}")
  expect is_html_after("<svg>{inside}</svg>")
}

test "a picture or an image's object lasts until it's closed, however much is in it" {
  (start, tag, end) = each(
    ("<picture>", "<source src=a>", "</picture>"),
    ("<div><picture>", "<source src=a>", "</div>"),
    ("<object type=image/png>", "<param name=src value=a>", "</object>"),
  )
  inside = if start.starts_with("<div>") {
    "<i>"
  } else {
    each("<i>".repeat(2000), "<i>".repeat(2000) + "</i>".repeat(2000), "<!--[if IE 9]><video>-->")
  }

  expect roles_in(start + inside + tag + end + tag) == [:image_or_style, :embed]
  expect roles_in("{start}<iframe srcdoc='{tag}'>") == [:embed]
}
