// What `same` lines do, as a client of the server sees it.
import codec
import tasks
import server/scenarios
import ./client { chunk, expect_error, expect_reply, here, reply_to, send, send_lines }
import ./main { with_lines, with_server }

test "a link finds a capture with another scheme or www, on its own connection" with scenarios {
  captures: List<Str> = [
    "capture 1999-01-01 http://a.org/x",
    "capture 2001-02-01 https://www.a.org/x",
    "capture 2001-01-01 ftp://a.org/y",
  ]
  source = `<a href="/x#top"><img src=//www.a.org/y><a href=http://a.org:8080/x>`
  rest = "<img src=/web/20010101000000/http://www.a.org/y><a href=http://a.org:8080/x>\n"
    + "missing http://www.a.org/y\nmissing http://a.org:8080/x\ndone\n"
  with_lines(["same scheme", "same www"] + captures, () => {
    expect_reply(source, `<a href="/web/20010201000000/https://www.a.org/x#top">` + rest)

    scenarios.close("a")
    send_lines(captures)
    expect_reply(source, `<a href="/web/19990101000000/http://a.org/x#top">` + rest)
  })
}

test "a link finds a capture in another case, or with no index or slash" with scenarios {
  lines: List<Str> = [
    "same slash",
    "same index Index.html",
    "same case",
    "capture 2000-01-01 http://a.org/News/",
    "capture 2000-01-01 http://a.org/",
  ]
  with_lines(lines, () => {
    expect_reply(
      "<a href=/news><a href=/NEWS/INDEX.HTML#A><a href=../index.html>"
        + "<a href=/news/index.htm><a href=/Newsindex.html>",
      "<a href=/web/20000101000000/http://a.org/News/>"
        + "<a href=/web/20000101000000/http://a.org/News/#A>"
        + "<a href=/web/20000101000000/http://a.org/>"
        + "<a href=http://a.org/news/index.htm><a href=http://a.org/Newsindex.html>\n"
        + "missing http://a.org/news/index.htm\nmissing http://a.org/Newsindex.html\ndone\n",
    )
  })
}

test "a link finds a capture with another session number" with scenarios {
  lines: List<Str> = [
    "same without sid",
    "capture 2000-01-01 http://a.org/t?id=1&sid=aa&p=2",
    "capture 2000-01-01 http://a.org/f.eot",
  ]
  with_lines(lines, () => {
    expect_reply(
      `<a href="/t?sid=bb&amp;id=1&amp;p=2"><a href="/t?p=2&amp;id=1">`
        + `<a href="/f.eot?SID=1"><a href="/f.eot?side=1">`,
      `<a href="/web/20000101000000/http://a.org/t?id=1&amp;sid=aa&amp;p=2">`
        + `<a href="http://a.org/t?p=2&amp;id=1">`
        + `<a href="http://a.org/f.eot?SID=1"><a href="http://a.org/f.eot?side=1">`
        + "\nmissing http://a.org/t?p=2&id=1\nmissing http://a.org/f.eot?SID=1\n"
        + "missing http://a.org/f.eot?side=1\ndone\n",
    )
    expect_reply(
      `a{src:url(/f.eot?#iefix),url(/f.eot?sid)}`,
      `a{src:url(/web/20000101000000/http://a.org/f.eot#iefix),`
        + "url(/web/20000101000000/http://a.org/f.eot)}\ndone\n",
      "style",
    )
  })
}

test "at one instant a link's own spelling wins, and then the first in byte order" with scenarios {
  var lines: List<Str> = [
    "same scheme",
    "same www",
    "capture 2001-01-03 http://a.org/t",
    "capture 2000-12-30 https://a.org/t",
  ]
  var at_one_instant: List<Str> = [
    "capture 2000-01-01 https://www.a.org/u",
    "capture 2000-01-01 https://a.org/u",
    "capture 2000-01-01 http://www.a.org/u",
  ]
  while not at_one_instant.is_empty() {
    lines.push(at_one_instant.remove(each(0..at_one_instant.size)))
  }

  with_lines(lines, () => {
    expect_reply(
      "<a href=/t><a href=https://a.org/u><a href=/u>",
      "<a href=/web/20001230000000/https://a.org/t><a href=/web/20000101000000/https://a.org/u>"
        + "<a href=/web/20000101000000/http://www.a.org/u>\ndone\n",
    )
  })
}

test "a stub doesn't refresh to itself" with scenarios {
  source = `<meta http-equiv=refresh content="0;url=http://www.a.org/"><a href="http://www.a.org/">`
  start = `<meta http-equiv=refresh content="0;url=/web/`
  rest = `/http://www.a.org/"><a href="/web/20010101000000/http://a.org/">`
  with_lines(["same www", "capture 2001-01-01 http://a.org/"], () => {
    stub = "http://a.org/"
    expect_reply(
      source,
      "{start}20010101000000{rest}\nmissing http://www.a.org/\ndone\n",
      address: stub,
    )
    expect send("a", "capture 2003-01-01 http://www.a.org/\n") == ""
    expect_reply(source, "{start}20030101000000{rest}\ndone\n", address: stub)
  })
}

test "spellings match in srcdoc and data:, and a base doesn't change a page's own" with scenarios {
  lines: List<Str> = [
    "same www",
    "capture 2000-01-01 http://a.org/d/p.html",
    "capture 2000-01-01 http://a.org/b",
  ]
  inner = "<base href=//www.a.org/b><frame src=d/p.html><img src=b>"
  rewritten = "<base href=/web/20000101000000/http://a.org/b>"
    + "<frame src=/web/20010101000000/http://www.a.org/d/p.html>"
    + "<img src=/web/20000101000000/http://a.org/b>"
  ending = "\nmissing http://www.a.org/d/p.html\ndone\n"
  with_lines(lines, () => {
    expect_reply(inner, rewritten + ending)
    expect_reply("<iframe srcdoc='{inner}'>", "<iframe srcdoc='{rewritten}'>{ending}")
    expect_reply(
      "<embed src='data:text/html,{inner}'>",
      "<embed src='data:text/html;base64,{codec.base64(rewritten)}'>{ending}",
    )
  })
}

test "what follows a base is resolved against the base as it was written" with scenarios {
  lines: List<Str> = ["same slash", "same scheme", "capture 2000-01-01 http://a.org/n/"]
  with_lines(lines, () => {
    expect_reply(
      "<base href=/n><img src=i.gif><img src=https://a.org/i.gif>",
      "<base href=/web/20000101000000/http://a.org/n/>"
        + "<img src=/web/20010101000000/http://a.org/i.gif>"
        + "<img src=/web/20010101000000/https://a.org/i.gif>\n"
        + "missing http://a.org/i.gif\nmissing https://a.org/i.gif\ndone\n",
    )
  })
}

test "a token whose captures' addresses are too long is refused" with scenarios {
  set_time_limit(120s)
  saved = "http://a.org/a?sid={"x".repeat(15_996)}"
  capture = "capture 2000-01-01 {saved}"
  size = each(1, 1 << 20)
  with_lines(["same without sid", capture], () => {
    expect reply_to("<img srcset=\"{"/a, ".repeat(4_191)}\">", size, "page", here)
      == "refused a token has too many references\n".bytes

    reply = reply_to("<img srcset=\"{"/a, ".repeat(4_190)}\">", size, "page", here)
    expected = "<img srcset=\"{"/web/20000101000000/{saved}, ".repeat(4_190)}\">\ndone\n"
    is_expected = reply == expected.bytes  // These are too long to print.
    expect is_expected
  })
}

test "callers at the same time each get their own same lines" with scenarios {
  with_server(() => {
    starts = ["same www\n", "", "same scheme\n"]
    replies = simulate(only: [], () => tasks.map_index(3, i => {
      _ = send("caller-{i}", starts[i])
      _ = send(
        "caller-{i}",
        "capture 2000-01-01 http://www.a.org/b\ncapture 2000-01-01 https://a.org/b\n",
      )
      send("caller-{i}", "page 2001-01-01 http://a.org/\n" + chunk("<a href=b>") + "end\n")
    }))

    expect replies == [
      chunk("<a href=/web/20000101000000/http://www.a.org/b>") + "done\n",
      chunk("<a href=http://a.org/b>") + "missing http://a.org/b\ndone\n",
      chunk("<a href=/web/20000101000000/https://a.org/b>") + "done\n",
    ]
  })
}

test "a same line that's malformed, late or the 101st closes the connection" with scenarios {
  with_server(() => {
    for line in [
      "same", "same host", "same www x", "same index", "same index a/b", "same index a b",
    ] {
      expect_error("{line}\n", "error bad same in command 1\n")
    }

    late = "error bad same in command 2\n"
    expect_error("capture 2001-01-01 http://a.org/\nsame www\n", late)
    for command in ["page", "style"] {
      expect_error("{command} 2001-01-01 http://a.org/\nend\nsame www\n", "done\n" + late)
    }

    expect_error("same www\r\n".repeat(101), "error bad same in command 101\n")
  })
}
