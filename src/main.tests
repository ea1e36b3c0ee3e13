// These tests run the real main on a simulated network and clock. This file has the protocol, and
// the main_*.tests files have the rest.
import tasks
import server/scenarios { checkpoint, send_sigterm }
import ./client { chunk, expect_error, expect_reply, send, send_lines }

pub fn with_server(cases: fn()) {
  scenarios.run(main, settings: ["--listen", "127.0.0.1:8090"], cases)
}

pub fn with_archive(archive: Str, cases: fn()) {
  scenarios.run(main, settings: ["--listen", "127.0.0.1:8090", "--archive", archive], cases)
}

// Runs `cases` on a new server, once the client has sent it `lines`.
pub fn with_lines(lines: [Str], cases: fn()) {
  with_server(() => {
    send_lines(lines)
    cases()
  })
}

test "captures get no reply, and a mistake closes the connection" with scenarios {
  with_server(() => {
    good = "capture 2001-01-01 http://a.org/\r\n"
    expect send("a", good + good) == ""
    expect_error(good + "capture 2001-02-30 http://a.org/\n", "error bad date in command 2\n")
    expect_error("capture 2001-01-01 a.org/b\n", "error bad address in command 1\n")
    expect_error("capture 2001-01-01\n" + good, "error unknown command in command 1\n")
    expect_error("capture 2001-01-01 {"a".repeat(20_000)}\n", "error line too long\n")
  })
}

test "a style sheet flows back as it arrives, and then the missing addresses" with scenarios {
  with_server(() => {
    _ = send("a", "capture 2001-01-01 http://a.org/b.gif\nstyle 2002-02-02 http://a.org/s.css\n")
    expect send("a", chunk("p:url(b.gif#c);q:url(lo"))
      == chunk("p:url(/web/20010101000000/http://a.org/b.gif#c);q:")
    expect send("a", chunk("") + chunk("st)") + "end\n")
      == chunk("url(/web/20020202000000/http://a.org/lost)") + "missing http://a.org/lost\ndone\n"

    // The next document has a list of its own, and sees the captures that came since.
    _ = send("a", "capture 2003-01-01 http://a.org/lost\nstyle 2002-02-02 http://a.org/s.css\n")
    expect send("a", chunk("url(lost)") + "end\n")
      == chunk("url(/web/20030101000000/http://a.org/lost)") + "done\n"
  })
}

test "a page links to the nearest captures, and a tie goes to the earlier one" with scenarios {
  with_server(() => {
    for day in ["05", "01", "03"] { _ = send("a", "capture 2001-01-{day} http://a.org/b\n") }
    (date, nearest) = each(
      ("1990-01-01", "01"),
      ("2001-01-02", "01"),
      ("20010102000001", "03"),
      ("2001-01-04T00:00:00Z", "03"),
      ("9999-12-31", "05"),
    )
    expect send("a", "page {date} http://a.org/x/\n" + chunk("<a href=../b#c>") + "end\n")
      == chunk("<a href=/web/200101{nearest}000000/http://a.org/b#c>") + "done\n"
  })
}

test "captures that come out of order between pages each count" with scenarios {
  with_lines(["capture 2001-01-09 http://a.org/d/x"], () => {
    // The second ties with the first.
    for date in ["2001-01-05", "2000-12-28", "2001-01-04"] {
      send_lines(["capture {date} http://a.org/d/x"])
      expect_reply(
        "<a href=x>",
        "<a href=/web/{date.replace("-", "")}000000/http://a.org/d/x>\ndone\n",
      )
    }
  })
}

test "a fraction of a second decides which capture is nearer" with scenarios {
  with_server(() => {
    for second in [0, 2] {
      _ = send("a", "capture 2001-01-01T00:00:0{second}Z http://a.org/\n")
    }

    expect send("a", "page 2001-01-01T00:00:01.9Z http://a.org/\n" + chunk("<a href=/>") + "end\n")
      == chunk("<a href=/web/20010101000002/http://a.org/>") + "done\n"
  })
}

test "--archive says where links point" with scenarios {
  with_archive("https://saved.example/", () => {
    expect send("a", "style 2001-01-01 http://a.org/\n" + chunk("url(/)") + "end\n")
      == chunk("url(https://saved.example/20010101000000/http://a.org/)")
        + "missing http://a.org/\ndone\n"
  })
}

test "a refused document is skipped, and the connection carries on" with scenarios {
  with_server(() => {
    start = "style 2002-02-02 http://a.org/\n"
    expect send("a", start + chunk("a\0") + chunk("b\0") + "end\n" + start + "end\n")
      == "refused UTF-16 isn't supported\ndone\n"
  })
}

test "a chunk with a wrong size closes the connection" with scenarios {
  with_server(() => {
    bad = each("data -1\n", "data\n", "data 1\nab\n", "data 99999999999999999999\n", "style\n")
    expect_error("style 2002-02-02 http://a.org/\n" + bad, "error bad chunk in command 1\n")
  })
}

test "callers at the same time each get their own captures" with scenarios {
  with_server(() => {
    replies = simulate(only: [], () => tasks.map_index(3, i => {
      _ = send("caller-{i}", "capture 200{i}-01-01 http://a.org/\n")
      send("caller-{i}", "style 2001-01-01 http://a.org/\n" + chunk("url(/)") + "end\n")
    }))

    for i, reply in replies {
      expect reply == chunk("url(/web/200{i}0101000000/http://a.org/)") + "done\n"
    }
  })
}

test "a shutdown doesn't wait for an idle caller" with scenarios {
  with_server(() => {
    expect send("a", "capture 2001-01-01 http://a.org/\n") == ""
    since = checkpoint()
    send_sigterm()
    expect since.exit_codes() == [0]
    elapsed_ms = checkpoint().at - since.at
    expect elapsed_ms < 1000
  })
}
