// Reads pages with the library's tokenizer, which stands in for a browser.
import html
import ./plain_css

// Expects a rewritten page to differ only in its references, and to load nothing live.
pub fn expect_only_archived(old_page: [u8], page: [u8]) {
  (before, after) = (tokens_of(old_page), tokens_of(page))
  expect after.size == before.size

  // The text of each style element, before and after, by the position of its start tag.
  var sheets = Map<Int, (Text, Text)>(), open = List<(Int, html.Tag)>()
  for at, token in before {
    if token is :end("svg") and has_html_in_svg_title(open) { return }
    match (token, after[at]) {
      (:start(old_tag), :start(tag)) => expect_same_but_archived(old_tag, tag)
      (:text(old_text), :text(text))
          if open.last() is some((start, tag)) and tag.name == "style" => {
        edit texts = sheets.get_or_insert(start, ("", ""))
        texts.0 += old_text
        texts.1 += text
      }
      else => expect after[at] == token
    }

    follow(edit open, at, token)
  }

  for _, (old_text, text) in sheets { _ = plain_css.expect_only_archived(old_text, text) }
}

// The library may split a run of text anywhere, so this joins it again.
fn tokens_of(document: [u8]) -> List<html.Token> {
  var tokens = List<html.Token>()
  for token in html.tokens(document.utf8_lossy()) {
    if token is :text(more) and tokens.last() is some(:text(text)) {
      tokens[tokens.size - 1] = :text(text + more)
    } else {
      tokens.push(token)
    }
  }

  tokens
}

// Keeps the list of open elements, for the few that `page_pieces` can make.
fn follow(edit open: List<(Int, html.Tag)>, at: Int, token: html.Token) {
  if token is :start(tag) {
    while not tag.foreign
        and open.last() is some((_, last))
        and last.foreign
        and last.name != "title" {
      _ = open.pop()
    }

    is_empty = if tag.foreign { tag.is_self_closing } else { html.is_void(tag.name) }
    if not is_empty { open.push((at, tag)) }
  }

  if token is :end(name) and open.find_last_where(each => each.1.name == name) is some(closed) {
    open.truncate(closed)
  }
}

// The library doesn't track the HTML elements in an SVG title, so unlike the standard it reads
// CDATA inside those. page.tests has these cases.
pub fn has_cdata_after_svg_title(document: [u8]) -> Bool {
  after_title = document.cut_bytes("<svg>").1?.cut_bytes("<title>").1 else return false
  after_title.contains("<![CDATA[")
}

// For the same reason, it lets an </svg> close those, where the standard ignores that tag.
fn has_html_in_svg_title(open: [(Int, html.Tag)]) -> Bool {
  title = open.find_last_where(each => each.1.foreign and each.1.name == "title") else return false
  open[title..].any(each => not each.1.foreign and each.1.name != "svg")
}

fn expect_same_but_archived(old_tag: html.Tag, tag: html.Tag) {
  expect tag.name == old_tag.name and tag.attributes.size == old_tag.attributes.size
  for at, (old_name, old_value) in old_tag.attributes {
    (name, value) = tag.attributes[at]
    expect name == old_name
    if name == "style" {
      _ = plain_css.expect_only_archived(old_value, value)
      continue
    }

    expect value.cut('#').1 == old_value.cut('#').1
    if name != "href" and name != "src" { expect value == old_value }

    is_loaded = name == "src"
      or (name == "href"
        and (tag.name == "base" or tag.get("rel") == "stylesheet" and tag.name == "link"))
    address = value.cut('#').0.trim()
    if is_loaded { expect address.is_empty() or address.starts_with("/w/") }
  }
}
