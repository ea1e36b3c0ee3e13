// How the rewriter treats the markup that only some browsers read, such as a <noscript>'s.
import ./helpers { in_srcdoc }
import ./outcomes { Outcome, reply_to, rewrite }
import ./rewriter { Limits }
import ./soups { page_pieces, soup }

// What comes before and after the markup that only some browsers read.
const fallbacks: [(Str, Str)] = [
  ("<noscript>", "</noscript>"),
  ("<noframes>", "</noframes>"),
  ("<noembed>", "</noembed>"),
  ("<iframe>", "</iframe>"),
  ("<!--[if IE]>", "<![endif]-->"),
]

fn ends_a_comment(bytes: [u8]) -> Bool { bytes.contains("-->") or bytes.contains("--!>") }

// Markup that doesn't end the fallback that `end` does.
fn soup_before(end: Str, choices: [u8]) -> List<u8> {
  contents = soup(page_pieces, choices)
  if ends_a_comment(end) { contents.replace("-->", "-- >") } else { contents }
}

test "each kind of fallback is rewritten as a noscript is" (choices: List<u8>) {
  (start, end) = fallbacks[each(1..fallbacks.size)]
  contents = soup_before(end, choices)
  reply = reply_to(:page, concat([start, contents, end]), each(1, 1 << 20), Limits {})
  match reply_to(:page, concat(["<noscript>", contents, "</noscript>"]), 1 << 20, Limits {}) {
    :rewritten(Outcome { document, missing }) => {
      inside = document["<noscript>".size..document.size - "</noscript>".size]
      expect reply == :rewritten(Outcome { document: concat([start, inside, end]), missing })
    }
    :refused(refusal) => expect reply == :refused(refusal)
  }
}

test "fallbacks may be inside one another, to any depth" (choices: List<u8>) {
  starts = choices.map(choice => fallbacks[choice % fallbacks.size].0).join("").repeat(each(1, 100))
  expect rewrite(:page, starts + "<img src=a>").missing == ["http://s/a"]
}

test "nothing in a fallback changes how the page after it is rewritten" (
  inside: List<u8>,
  outside: List<u8>,
) {
  (opening, end) = fallbacks[each(0..fallbacks.size)]
  (contents, rest) = (soup_before(end, inside), concat([end, soup(page_pieces, outside)]))
  start = concat([opening, contents])

  // Each part has to be one that isn't refused by itself.
  _ = rewrite(:page, start + end) catch :split_style { return }
  alone = rewrite(:page, rest) catch :split_style { return }
  expect rewrite(:page, start + rest, each(1, 1 << 20)).document.ends_with(alone.document)
}

const link_endings: [Str] = ["-", "%2D", "%2d", "&#45;", "!", "%21", "/", "?", "#", " ", "a"]

test "a page is refused just when a new link would end a comment" (choices: List<u8>) {
  (before, after) = each(
    ("<a href=", ">"),
    ("<a href=//t/", ">"),
    ("<a href=http://t/", ">"),
    ("<a href='", "'>"),
    ("<noembed><img srcset=", ">"),
    ("<!--[if IE]><p style=a:url(", ">"),
    ("<iframe srcdoc=<img/src=", ">"),
    ("<iframe srcdoc='<img src=", ">'>"),
    ("<iframe srcdoc='<img src=", "&gt;'>"),
  )
  contents = concat([before, soup(link_endings, choices.first_items(each(2, 3, 5))), after])
  if ends_a_comment(contents) { return }

  // The comment may itself be in a srcdoc, where its `>` is escaped.
  comment = "<!--[if IE]>{contents.utf8_lossy()}<![endif]-->"
  is_in_srcdoc = each(false, true)
  source = if is_in_srcdoc { in_srcdoc(comment).replace("><!", "&gt;<!") } else { comment }
  outside = rewrite(:page, contents.replace("<!--[if IE]>", ""))
  match reply_to(:page, source, each(1, 1 << 20), Limits {}) {
    :rewritten(outcome) => {
      expect not ends_a_comment(outside.document)
      expect outcome.missing == outside.missing
    }
    :refused(refusal) => {
      expect ends_a_comment(outside.document)
      expect refusal.message == "a link would end a comment"
    }
  }
}
