// What's rewritten in a document and what's refused, as a client of the server sees it.
import codec
import server/scenarios
import ./client { expect_reply, reply_to, send, unsaved }
import ./helpers { in_srcdoc }
import ./main { with_lines, with_server }

// Runs `cases` on a connection that has one capture, and expects it to have that afterward.
fn expect_to_keep_capture(cases: fn()) {
  with_lines(["capture 2000-01-01 http://a.org/ie.css"], () => {
    cases()
    expect_reply(
      `<link rel=stylesheet href=/ie.css>`,
      "<link rel=stylesheet href=/web/20000101000000/http://a.org/ie.css>\ndone\n",
    )
  })
}

// Writes each 表 as Shift JIS does, where its second byte is a backslash.
fn shift_jis(text: Str) -> List<u8> { text.bytes.replace("表", [0x95, 0x5C]) }

// Puts a page inside some srcdocs, and those inside some data: URLs.
fn wrapped(page: Str, srcdoc_count: Int, data_url_count: Int) -> Text {
  var source: Text = page
  for _ in 0..srcdoc_count { source = in_srcdoc(source) }
  for _ in 0..data_url_count {
    source = "<embed src=data:text/html;base64,{codec.base64(source)}>"
  }

  source
}

test "what a browser without frames shows is rewritten, with no effect on the rest" with scenarios {
  expect_to_keep_capture(() => {
    expect_reply(
      `<noframes><base href="http://b.org/"><a href=m.html><img src=x.gif></noframes>`
        + `<iframe src=f.html><script></iframe><img src=y.gif>`,
      `<noframes><base href="/web/20010101000000/http://b.org/"><a href=http://b.org/m.html>`
        + `<img src=/web/20010101000000/http://b.org/x.gif></noframes>`
        + `<iframe src=/web/20010101000000/http://a.org/d/f.html><script></iframe>`
        + "<img src=/web/20010101000000/http://a.org/d/y.gif>\n"
        + "missing http://b.org/m.html\nmissing http://b.org/x.gif\n"
        + "missing http://a.org/d/f.html\nmissing http://a.org/d/y.gif\ndone\n",
    )
  })
}

test "a conditional comment is rewritten, and other comments aren't" with scenarios {
  expect_to_keep_capture(() => {
    expect_reply(
      `<!--[if lt IE 7]><link rel=stylesheet href="http://a.org/ie.css#x"><img src=ie.gif>`
        + `<![endif]--><!-- <img src=no.gif> -->`,
      `<!--[if lt IE 7]><link rel=stylesheet href="/web/20000101000000/http://a.org/ie.css#x">`
        + `<img src=/web/20010101000000/http://a.org/d/ie.gif><![endif]--><!-- <img src=no.gif> -->`
        + "\nmissing http://a.org/d/ie.gif\ndone\n",
    )
  })
}

test "an xml-stylesheet and an og:image are rewritten" with scenarios {
  expect_to_keep_capture(() => {
    expect_reply(
      `<?xml-stylesheet type="text/css" href="../ie.css"?><meta content="/t.png" property="OG:image">`
        + `<meta property="og:image:width" content="600">`,
      `<?xml-stylesheet type="text/css" href="/web/20000101000000/http://a.org/ie.css"?>`
        + `<meta content="/web/20010101000000/http://a.org/t.png" property="OG:image">`
        + `<meta property="og:image:width" content="600">`
        + "\nmissing http://a.org/t.png\ndone\n",
    )
  })
}

test "the pictures that a lazy loader loads are rewritten and listed" with scenarios {
  with_lines(["capture 2000-01-01 http://a.org/d/c.gif"], () => {
    expect_reply(
      `<img data-original=c.gif#x><img data-lazy-src=http://a.org/e.gif data-lazy-srcset="f.gif 2x">`
        + `<amp-img srcset="g.gif 2x"></amp-img><input data-original=h>`,
      "<img data-original=/web/20000101000000/http://a.org/d/c.gif#x>"
        + "<img data-lazy-src={unsaved}/e.gif data-lazy-srcset=\"{unsaved}/d/f.gif 2x\">"
        + "<amp-img srcset=\"{unsaved}/d/g.gif 2x\"></amp-img><input data-original=h>\n"
        + "missing http://a.org/e.gif\nmissing http://a.org/d/f.gif\n"
        + "missing http://a.org/d/g.gif\ndone\n",
    )
  })
}

test "the data-src of a video, a script or an embed is treated as its src is" with scenarios {
  source = "<video data-src=v.mp4></video><script data-src=j.js></script>"
    + "<embed data-src=e.swf><embed type=image/png data-src=k.png>"
  video = "<video data-src=/web/20000101000000/http://a.org/d/v.mp4></video>"
  image = "<embed type=image/png data-src={unsaved}/d/k.png>"
  with_lines(["capture 2000-01-01 http://a.org/d/v.mp4"], () => {
    expect_reply(
      source,
      "{video}<script data-src={unsaved}/d/j.js></script><embed data-src={unsaved}/d/e.swf>{image}\n"
        + "missing http://a.org/d/j.js\nmissing http://a.org/d/e.swf\n"
        + "missing http://a.org/d/k.png\ndone\n",
    )
    expect send("a", "live a.org\n") == ""
    expect_reply(
      source,
      "{video}<script data-src=http://a.org/d/j.js></script><embed data-src=http://a.org/d/e.swf>"
        + "{image}\nmissing http://a.org/d/k.png\ndone\n",
    )
  })
}

test "a condition in CSS is left alone, and its block is rewritten" with scenarios {
  with_server(() => {
    expect_reply(
      `<style>@document url(http://a.org/){a{b:url(i.gif)}}@-moz-document url("x"),url(y){}`
        + `@supports (mask:url(m.svg)){a{mask:url(n.svg)}}</style>`,
      "<style>@document url(http://a.org/)\{a\{b:url({unsaved}/d/i.gif)}}"
        + `@-moz-document url("x"),url(y){}`
        + "@supports (mask:url(m.svg))\{a\{mask:url({unsaved}/d/n.svg)}}</style>\n"
        + "missing http://a.org/d/i.gif\nmissing http://a.org/d/n.svg\ndone\n",
    )
  })
}

test "an address in an import's condition is rewritten and listed" with scenarios {
  with_server(() => {
    expect_reply(
      "<style>@import url(a.css) supports(mask:url(m.svg));</style>",
      "<style>@import url({unsaved}/d/a.css) supports(mask:url({unsaved}/d/m.svg));</style>\n"
        + "missing http://a.org/d/a.css\nmissing http://a.org/d/m.svg\ndone\n",
    )
  })
}

test "a base applies only to what follows it" with scenarios {
  with_server(() => {
    expect_reply(
      "<a href=x><base href=http://b.org/q/><a href=x>",
      "<a href=http://a.org/d/x><base href=/web/20010101000000/http://b.org/q/>"
        + "<a href=http://b.org/q/x>\nmissing http://a.org/d/x\nmissing http://b.org/q/x\ndone\n",
    )
  })
}

// README.md lists these as known limits.
test "a stray %, more columns, Latin-1 and a template are taken as they stand" with scenarios {
  captures: List<Str> = [
    "capture 2000-01-01 http://a.org/d/s?q=%u4e2d",
    "capture 2000-01-01 http://a.org/d/i.gif 200",
    "capture 2000-01-01 http://a.org/d/caf%C3%A9",
  ]
  with_lines(captures, () => {
    expect_reply(
      concat(["<a href=s?q=%u4e2d><img src=i.gif><a href=caf", [0xE9], `><a href={{url}}>`]),
      "<a href=/web/20000101000000/http://a.org/d/s?q=%25u4e2d><img src={unsaved}/d/i.gif>"
        + "<a href=http://a.org/d/caf%E9><a href=http://a.org/d/%7B%7Burl%7D%7D>\n"
        + "missing http://a.org/d/i.gif\nmissing http://a.org/d/caf%E9\n"
        + "missing http://a.org/d/%7B%7Burl%7D%7D\ndone\n",
    )
  })
}

test "a page may be in eight srcdocs and eight data: URLs, but not nine of either" with scenarios {
  with_server(() => {
    expect_reply(
      wrapped("<img src=i>", 8, 8),
      wrapped("<img src={unsaved}/d/i>", 8, 8) + "\nmissing http://a.org/d/i\ndone\n",
    )
    for source in [wrapped("<img src=i>", 9, 8), wrapped("<img src=i>", 8, 9)] {
      expect_reply(source, "refused documents are nested too deeply\n")
    }
  })
}

test "a link that would end a comment is refused" with scenarios {
  expect_to_keep_capture(() => {
    expect_reply(`<!--[if IE]><a href=x%2D%2D><![endif]-->`, "refused a link would end a comment\n")
    expect_reply(
      `<!--[if IE]><a href="x%2D%2D"><![endif]-->`,
      `<!--[if IE]><a href="http://a.org/d/x--"><![endif]-->`
        + "\nmissing http://a.org/d/x--\ndone\n",
    )
  })
}

test "ISO-2022-JP is refused" with scenarios {
  expect_to_keep_capture(() => {
    expect_reply(
      "<p>\u{1b}$B<!$X\u{1b}(B<img src=\"http://a.org/y.gif\">",
      "refused ISO-2022-JP isn't supported\n",
    )
  })
}

test "a backslash that may be part of a character is refused in CSS and in a path" with scenarios {
  expect_to_keep_capture(() => {
    refusal = "refused a backslash may be part of a character\n"
    sheet = shift_jis(`a:after{content:"表"} b{background:url(http://a.org/x.gif)}`)
    expect_reply(sheet, refusal, "style")
    expect_reply(concat([shift_jis(`<img src="表`), [0x8E, 0xA6], `.gif">`]), refusal)
    expect_reply(
      shift_jis(`<p>表<a href="s?q=表#表"><img alt="表" src="é\x.gif"><style>/* 表 */</style>`),
      shift_jis(
        `<p>表<a href="http://a.org/d/s?q=%95%5C#表">`
          + `<img alt="表" src="/web/20010101000000/http://a.org/d/%C3%A9/x.gif">`
          + "<style>/* 表 */</style>\n"
          + "missing http://a.org/d/s?q=%95%5C\nmissing http://a.org/d/%C3%A9/x.gif\ndone\n"
      ),
    )
  })
}

test "a token with too many references is refused, and the captures are kept" with scenarios {
  set_time_limit(120s)
  folder = "http://a.org/{"d".repeat(16_000)}"
  (count, size) = (each(4_190, 4_191, 100_000), each(1, 1 << 20))
  expect_to_keep_capture(() => {
    reply = reply_to("<img srcset=\"{"a, ".repeat(count)}\">", size, "page", "{folder}/p.html")
    expected = if count == 4_190 {
      links = "/web/20010101000000/{folder}/a, ".repeat(count)
      "<img srcset=\"{links}\">\nmissing {folder}/a\ndone\n"
    } else {
      "refused a token has too many references\n"
    }

    is_expected = reply == expected.bytes  // These are too long to print.
    expect is_expected
  })
}
