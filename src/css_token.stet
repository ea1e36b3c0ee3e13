// Splits CSS into tokens as CSS Syntax Level 3 does, so it agrees with a browser about what's in a
// comment or a string.
import ./decoded { Decoded, Escape }

pub data Token { kind: Kind, end: Size }

// A string or an unquoted url() has the offsets of its contents.
pub type Kind =
  | blank
  | word
  | at_keyword
  | function
  | open
  | close
  | string(Size, Size)
  | url(Size, Size)
  | other

const spaces = ascii_set(" \t\n\r\u{c}")
const newlines = ascii_set("\n\r\u{c}")

// Returns a name in lower case, with its escapes undone.
pub fn name_of(written: [u8]) -> Text {
  if not written.has('\\') { return written.lower_ascii().utf8_lossy() }
  unescape(written, 0, written.size).bytes.lower_ascii().utf8_lossy()
}

pub fn token_at(css: [u8], at: Size) -> Token {
  match css[at] {
    c if spaces.has(c) => Token { kind: :blank, end: css.skip(at, spaces) }
    '/' if css.get(at + 1) == '*' => {
      end = css[at + 2..].find_bytes("*/").map(close => at + close + 4) else css.size
      Token { kind: :blank, end }
    }
    '"' | '\'' => string_at(css, at)
    '(' => Token { kind: :open, end: at + 1 }
    ')' => Token { kind: :close, end: at + 1 }
    '@' => Token { kind: :at_keyword, end: name_end(css, at + 1) }
    '#' => Token { kind: :other, end: name_end(css, at + 1) }
    else => name_at(css, at)
  }
}

fn name_end(css: [u8], start: Size) -> Size {
  var at = start
  while css.get(at) is some(c) {
    if c.is_letter() or c.is_digit() or c is '-' | '_' | 0 | 0x80..=0xFF {
      at += 1
    } else if c == '\\' and not newlines.has(css.get(at + 1) else ' ') {
      at = read_escape(css, at).end
    } else {
      break
    }
  }

  at
}

fn name_at(css: [u8], start: Size) -> Token {
  end = name_end(css, start)
  if end == start { return Token { kind: :other, end: start + 1 } }
  if css.get(end) != '(' { return Token { kind: :word, end } }

  argument = css.skip(end + 1, spaces)
  is_quoted = css.get(argument) is some('"' | '\'')
  if name_of(css[start..end]) == "url" and not is_quoted { return url_at(css, argument) }
  Token { kind: :function, end: end + 1 }
}

// The end of the input closes a string, but a line break makes it void.
fn string_at(css: [u8], start: Size) -> Token {
  var at = start + 1
  while css.get(at) is some(c) {
    if c == css[start] { return Token { kind: :string(start + 1, at), end: at + 1 } }
    if newlines.has(c) { return Token { kind: :other, end: at } }
    at = if c == '\\' { read_escape(css, at).end } else { at + 1 }
  }

  Token { kind: :string(start + 1, at), end: at }
}

// A quote or a parenthesis makes an unquoted url() void. So does a space, but the browsers that old
// sites were written for allowed one.
fn url_at(css: [u8], start: Size) -> Token {
  var at = start, is_void = false
  while css.get(at) is some(c) and c != ')' {
    if c is '"' | '\'' | '(' { is_void = true }
    at = if c == '\\' { read_escape(css, at).end } else { at + 1 }
  }

  Token { kind: if is_void { :other } else { :url(start, at) }, end: min(at + 1, css.size) }
}

pub fn unescape(css: [u8], start: Size, end: Size) -> Decoded {
  decoded.decode(css, start, end, '\\', (source, at) => read_escape(source, at))
}

// Reads the escape whose backslash is at `at`.
fn read_escape(css: [u8], at: Size) -> Escape {
  first = css.get(at + 1) else return Escape { text: "", end: at + 1 }
  if newlines.has(first) {
    return Escape { text: "", end: after_one_space(css, at + 1) }
  }

  digits = css[at + 1..].first_items(6).span(ascii_set("0123456789abcdefABCDEF"))
  if digits.parse_digits(16) is some(code) {
    char = if code == 0 { none } else { Char.of(u32(code)) }
    return Escape {
      text: "{char else '\u{fffd}'}",
      end: after_one_space(css, at + 1 + digits.size),
    }
  }

  // Any other byte stands for itself. One that isn't ASCII means nothing to CSS anyway.
  if first < 0x80 {
    Escape { text: "{Char(first)}", end: at + 2 }
  } else {
    Escape { text: "", end: at + 1 }
  }
}

fn after_one_space(css: [u8], at: Size) -> Size {
  if css[at..].starts_with("\r\n") { return at + 2 }
  if css.get(at) is some(c) and spaces.has(c) { at + 1 } else { at }
}
