// What `live` lines do, as a client of the server sees it.
import tasks
import server/scenarios
import ./client { chunk, expect_error, expect_reply, here, send, unsaved }
import ./main { with_archive, with_lines, with_server }

test "a live host and its subdomains are left alone, and aren't missing" with scenarios {
  start = `<iframe src="https://WWW.tube.com/embed/x#t=5"></iframe><a href=http://tube.com:8080/w>`
  with_lines(["live Tube.com"], () => {
    expect_reply(
      start + "<iframe src=http://mytube.com/e></iframe><a href=http://tube.com.b.org/>",
      start
        + "<iframe src=/web/20010101000000/http://mytube.com/e></iframe>"
        + "<a href=http://tube.com.b.org/>\n"
        + "missing http://mytube.com/e\nmissing http://tube.com.b.org/\ndone\n",
    )
  })
}

test "a relative reference to a live host is made absolute, unless it names the host"
    with scenarios {
  with_lines(["live cdn.net"], () => {
    expect_reply(
      `<script src=//cdn.net/j.js></script><video src="//CDN.net/v/../a.mp4#t=1"></video>`
        + `<script src=/j.js></script>`,
      `<script src=//cdn.net/j.js></script><video src="//CDN.net/v/../a.mp4#t=1"></video>`
        + "<script src=/web/20010101000000/http://a.org/j.js></script>\n"
        + "missing http://a.org/j.js\ndone\n",
    )
    expect_reply(
      `<video src="/v/../a.mp4#t=1"></video><embed src=http:e.swf>`,
      "<video src=\"http://cdn.net/a.mp4#t=1\"></video><embed src=http://cdn.net/e.swf>\ndone\n",
      address: "http://CDN.net/",
    )
  })
}

test "an embed on a live host that's written with no scheme is left as it is" with scenarios {
  archive = each("/web/", "https://saved.example/web/")
  live = `<script src=//cdn.net/j.js></script><video src="//CDN.net/v/../a.mp4#t=1"></video>`
  with_archive(archive, () => {
    expect send("a", "live cdn.net\ncapture 2000-01-01 http://cdn.net/k.js\n") == ""
    expect_reply(
      "{live}<script src=//cdn.net/k.js></script><script src=//b.org/j.js></script>"
        + "<a href=//cdn.net/><img src=//cdn.net/i.gif>",
      "{live}<script src={archive}20000101000000/http://cdn.net/k.js></script>"
        + "<script src={archive}20010101000000/http://b.org/j.js></script>"
        + "<a href=http://cdn.net/><img src={archive}20010101000000/http://cdn.net/i.gif>\n"
        + "missing http://b.org/j.js\nmissing http://cdn.net/i.gif\ndone\n",
    )
  })
}

test "a live script with no scheme is left as it is inside a data: URL too" with scenarios {
  source = `<iframe src="data:text/html,<script src=//cdn.net/j.js></script>"></iframe>`
  with_lines(["live cdn.net"], () => expect_reply(source, source + "\ndone\n"))
}

test "a capture on a live host is still found, wherever the live line comes" with scenarios {
  var lines: List<Str> = ["same scheme", "capture 1996-01-01 http://cdn.net/j.js"]
  lines.insert(each(0..=2), "live cdn.net")
  with_lines(lines, () => {
    expect_reply(
      "<script src=https://cdn.net/j.js></script><a href=https://cdn.net/>",
      "<script src=/web/19960101000000/http://cdn.net/j.js></script><a href=https://cdn.net/>"
        + "\ndone\n",
    )
  })
}

test "an uncaptured image or style sheet stays in the archive, even on a live host" with scenarios {
  archived = "/web/20010101000000/http://cdn.net"
  with_lines(["live cdn.net"], () => {
    expect_reply(
      "<link rel=stylesheet href=http://cdn.net/s><video src=//cdn.net/v poster=//cdn.net/i>",
      "<link rel=stylesheet href={archived}/s><video src=//cdn.net/v poster={archived}/i>\n"
        + "missing http://cdn.net/s\nmissing http://cdn.net/i\ndone\n",
    )
    expect_reply(
      `@font-face{src:url(//cdn.net/f)}a{background:url(//cdn.net/i)}`,
      "@font-face\{src:url(//cdn.net/f)}a\{background:url({archived}/i)}\n"
        + "missing http://cdn.net/i\ndone\n",
      "style",
    )
  })
}

test "only a link element's `as` makes it an image, and only an embed's `type`" with scenarios {
  with_lines(["live a.org"], () => {
    expect_reply(
      "<link rel=manifest type=image/png href=m><embed as=image src=e>"
        + "<link rel=preload as=image type=text/plain href=i>",
      "<link rel=manifest type=image/png href=http://a.org/d/m>"
        + "<embed as=image src=http://a.org/d/e>"
        + "<link rel=preload as=image type=text/plain href={unsaved}/d/i>\n"
        + "missing http://a.org/d/i\ndone\n",
    )
  })
}

test "a source in a picture stays in the archive, even on a live host" with scenarios {
  with_lines(["live a.org"], () => {
    expect_reply(
      "<picture><source data-src=big.jpg><source src=mid.jpg><img data-src=small.jpg></picture>"
        + "<video><source src=v.mp4></video>",
      "<picture><source data-src={unsaved}/d/big.jpg><source src={unsaved}/d/mid.jpg>"
        + "<img data-src={unsaved}/d/small.jpg></picture>"
        + "<video><source src=http://a.org/d/v.mp4></video>\n"
        + "missing http://a.org/d/big.jpg\nmissing http://a.org/d/mid.jpg\n"
        + "missing http://a.org/d/small.jpg\ndone\n",
    )
  })
}

test "a param of an image's object stays in the archive, even on a live host" with scenarios {
  with_lines(["live a.org"], () => {
    expect_reply(
      "<object type=image/svg+xml><param name=src value=x.svg></object>"
        + "<object><param name=movie value=m.swf></object>",
      "<object type=image/svg+xml><param name=src value={unsaved}/d/x.svg></object>"
        + "<object><param name=movie value=http://a.org/d/m.swf></object>\n"
        + "missing http://a.org/d/x.svg\ndone\n",
    )
  })
}

test "a base on a live host stays in the archive, so later links reach it" with scenarios {
  with_lines(["live cdn.net", "capture 2000-01-01 http://a.org/b"], () => {
    expect_reply(
      "<base href=http://cdn.net/u/><a href=//a.org/b><frame src=f>",
      "<base href=/web/20010101000000/http://cdn.net/u/>"
        + "<a href=/web/20000101000000/http://a.org/b><frame src=http://cdn.net/u/f>\ndone\n",
    )
  })
}

test "a font on a live host doesn't run into the CSS escape before it" with scenarios {
  with_lines(["live b.org"], () => {
    expect_reply(
      `src:url(\20/f),url(\20http:b.org/f),url(\20 /f),url(\20//b.org/f)`,
      `src:url(\20/web/20010101000000/ftp://b.org/f),url(\20http://b.org/f),url(\20 ftp://b.org/f)`
        + `,url(\20//b.org/f)`
        + "\nmissing ftp://b.org/f\ndone\n",
      "style",
      "ftp://b.org/s.css",
    )
  })
}

test "a malformed host isn't live" with scenarios {
  with_lines(["live org"], () => {
    expect_reply(
      "<img src=http://a+b.org/i.gif><script src=http://a+b.org/j.js></script>"
        + "<a href=http://a+b.org/>",
      "<img src=/web/invalid><script src=/web/invalid></script><a href=http://a+b.org/>\ndone\n",
    )
  })
}

test "a same line doesn't change which hosts are live" with scenarios {
  source = "<a href=http://b.org/x><a href=http://www.b.org/x>"
  with_lines(["same www", "live www.b.org"], () => {
    expect_reply(source, source + "\nmissing http://b.org/x\ndone\n")
  })
}

test "a live line applies to the documents after it, on its own connection" with scenarios {
  source = "<a href=x.html#top><frame src=../menu.html>"
  link = "<a href=http://a.org/d/x.html#top>"
  frame = "<frame src=/web/20010101000000/http://a.org/menu.html>"
  ending = "missing http://a.org/d/x.html\nmissing http://a.org/menu.html\ndone\n"
  with_server(() => {
    expect_reply(source, "{link}{frame}\n{ending}")
    expect send("a", "live a.org\n") == ""
    expect_reply(source, "{link}<frame src=http://a.org/menu.html>\ndone\n")
    expect send("b", "page 2001-01-01 {here}\n{chunk(source)}end\n") == chunk(link + frame) + ending
  })
}

test "callers at the same time each get their own live hosts" with scenarios {
  source = "<a href=http://0/><a href=http://1/>"
  with_server(() => {
    replies = simulate(only: [], () => tasks.map_index(2, i => {
      _ = send("caller-{i}", "live {i}\n")
      send("caller-{i}", "page 2001-01-01 {here}\n{chunk(source)}end\n")
    }))

    for i, reply in replies {
      expect reply == chunk(source) + "missing http://{1 - i}/\ndone\n"
    }
  })
}

test "a live line that's malformed or the 1,001st closes the connection" with scenarios {
  with_server(() => {
    for line in ["live", "live a.org b.org", "live http://a.org/", "live a.org:80"] {
      expect_error("{line}\n", "error bad live in command 1\n")
    }

    expect_error("live a.org\n".repeat(1001), "error bad live in command 1001\n")

    // It doesn't let a same line come after a capture.
    expect_error("capture 2001-01-01 {here}\nlive a\nsame www\n", "error bad same in command 3\n")
  })
}
