// Finds the references in CSS. It splits the text into tokens as CSS Syntax Level 3 does, so it
// agrees with a browser about what's in a comment or a string.
import ./address { Address }
import ./decoded { Decoded, Escape }
import ./document { Refusal }
import ./encoding
import ./reference { Allowance, Reference, Role }

// What has to be remembered from one piece of a style sheet to the next.
pub type Scanner {
  rule: Rule = :other,
  font_source: FontSource = :outside,
  parentheses: List<Bool> = [],      // for each open one, whether the strings in it are references
  condition_closers: List<u8> = [],  // what ends each bracket that's open in a condition
  is_in_value: Bool = false,         // A `:` has come since the last `;` or brace.
  is_excerpt: Bool = false,
}

// The at-rule whose first argument comes next. A namespace looks like an address, but is a name. A
// conditional rule lasts for the whole of its condition, in which nothing is loaded.
type Rule = import_rule | namespace_rule | conditional_rule | other

// How far it is into a declaration such as `src: url(a.woff), url(a.ttf)`. That names a font, where
// any other address in CSS may be an image or a style sheet.
type FontSource = outside | after_name | in_value

type Token { kind: Kind, end: Size }

// A string or an unquoted url() has the offsets of its contents.
type Kind =
  | blank
  | word
  | at_keyword
  | function
  | open
  | close
  | string(Size, Size)
  | url(Size, Size)
  | other

const spaces = ascii_set(" \t\n\r\u{c}")
const newlines = ascii_set("\n\r\u{c}")
const functions_of_addresses: [Str] = ["url", "src", "image", "image-set", "-webkit-image-set"]

pub fn Scanner.new() -> Scanner { Scanner {} }

// Returns the references in a whole style sheet or `style` attribute. An excerpt may begin inside
// a comment, so its tokens' encoding isn't judged.
pub fn references(
  css: [u8],
  base: Address,
  edit allowance: Allowance,
  is_excerpt: Bool = false,
) -> List<Reference> {
  claim if succeeds { reference.end_at_fragments(result, css) }

  var scanner = Scanner { is_excerpt }, found = List<Reference>(), at = 0
  while scanner.scan_token(css, at, true, base, edit found, edit allowance) is some(end) {
    at = end
  }

  found
}

// Returns where each reference in a whole style sheet is, without holding their addresses.
pub fn reference_spans(css: [u8], base: Address) -> List<(Size, Size)> {
  var scanner = Scanner {}, found = List<Reference>(), allowance = reference.unlimited
  var spans = List<(Size, Size)>(), at = 0
  while scanner.scan_token(css, at, true, base, edit found, edit allowance) is some(end) {
    if found.pop() is some(each) { spans.push((each.start, each.end)) }
    at = end
  }

  spans
}

// Adds any reference in the token at `at` to `found`, and returns where the token ends. Returns
// none if there's no token, or if it may be unfinished, which it can't be when `is_last`.
pub inline fn Scanner.scan_token(
  edit self,
  css: [u8],
  at: Size,
  is_last: Bool,
  base: Address,
  edit found: List<Reference>,
  edit allowance: Allowance,
) -> Size? {
  claim if succeeds and reference.end_at_fragments(old found, css) {
    reference.end_at_fragments(found, css)
  }

  if at == css.size { return none }
  token = token_at(css, at)
  if token.end == css.size and not is_last { return none }

  is_judged = not @is_excerpt and token.kind is not :blank
  if is_judged and encoding.has_doubtful_backslash(css[at..token.end]) {
    fail Refusal.doubtful_backslash
  }

  if @address_in(token.kind) is some((start, end)) {
    value = unescape(css, start, end)
    role: Role = if @font_source is :in_value { :embed } else { :image_or_style }
    if reference.read_at(value.bytes, 0, value.bytes.size, role, base, edit allowance)
        is some(each) {
      var written = each.in_source_of(value)

      if css[written.start - 1].to_digit(16) is not none {
        // Padding such as \20 would take in the d of a new data: URL, so it's replaced too.
        if written.subject is :document(_) { written.start = start }

        // It would take in the f of a font that's made absolute, so that one stays in the archive.
        if written.subject is :place(:web(font, :relative)) and font.text.starts_with("ftp:") {
          written.role = :image_or_style
        }
      }

      found.push(written)
    }
  }

  @pass(token.kind, css[at..token.end])
  token.end
}

fn Scanner.address_in(self, kind: Kind) -> (Size, Size)? {
  if @rule is :namespace_rule | :conditional_rule { return none }
  match kind {
    :url(start, end) => (start, end)
    :string(start, end) if @rule is :import_rule or @parentheses.last() == true => (start, end)
    else => none
  }
}

inline fn Scanner.pass(edit self, kind: Kind, written: [u8]) {
  if @rule is :conditional_rule and @stays_in_condition(kind, written) { return }

  if @font_source is not :outside {
    @font_source = @font_source.after(kind, written)
  } else if kind is :word and written is ['s' | 'S', 'r' | 'R', 'c' | 'C'] {
    @font_source = :after_name
  }

  match kind {
    :blank | :word => {}
    :at_keyword => {
      @rule = rule_named(name_of(written[1..]))

      // No rule can begin here, and what follows may still load.
      if @rule is :conditional_rule and (@is_in_value or not @parentheses.is_empty()) {
        @rule = :other
      }
    }
    :function => {
      name = name_of(written[..written.size - 1])
      @parentheses.push(functions_of_addresses.has(name))
      if name != "url" { @rule = :other }
    }
    :open => @parentheses.push(false)
    :close => _ = @parentheses.pop()
    :string(_, _) | :url(_, _) => @rule = :other
    :other => {
      @rule = :other
      if written[0] is ':' | ';' | '{' | '}' { @is_in_value = written[0] == ':' }
    }
  }
}

// Takes a token, and returns false if it ends the condition. Inside brackets, nothing does.
fn Scanner.stays_in_condition(edit self, kind: Kind, written: [u8]) -> Bool {
  match if kind is :function { '(' } else { written[0] } {
    '{' | ';' | '}' if @condition_closers.is_empty() => return false
    '(' => @condition_closers.push(')')
    '[' => @condition_closers.push(']')
    '{' => @condition_closers.push('}')
    c => if @condition_closers.last() == c { _ = @condition_closers.pop() }
  }

  true
}

fn FontSource.after(self, kind: Kind, written: [u8]) -> FontSource {
  match (self, kind) {
    (:outside, _) | (_, :at_keyword) => :outside
    (:after_name, :blank) => :after_name
    (:after_name, _) => if written == ":" { :in_value } else { :outside }
    (:in_value, :other) if written != "," => :outside
    (:in_value, _) => :in_value
  }
}

table rule_named(name: Str) -> Rule {
  "import"                                    => :import_rule
  "namespace"                                 => :namespace_rule
  "document" or "-moz-document" or "supports" => :conditional_rule
  else                                        => :other
}

fn name_of(written: [u8]) -> Text {
  if not written.has('\\') { return written.lower_ascii().utf8_lossy() }
  unescape(written, 0, written.size).bytes.lower_ascii().utf8_lossy()
}

fn token_at(css: [u8], at: Size) -> Token {
  match css[at] {
    c if spaces.has(c) => Token { kind: :blank, end: css.skip(at, spaces) }
    '/' if css.get(at + 1) == '*' => {
      end = css[at + 2..].find_bytes("*/").map(close => at + close + 4) else css.size
      Token { kind: :blank, end }
    }
    '"' | '\'' => string_at(css, at)
    '(' => Token { kind: :open, end: at + 1 }
    ')' => Token { kind: :close, end: at + 1 }
    '@' => Token { kind: :at_keyword, end: name_end(css, at + 1) }
    '#' => Token { kind: :other, end: name_end(css, at + 1) }
    else => name_at(css, at)
  }
}

fn name_end(css: [u8], start: Size) -> Size {
  var at = start
  while css.get(at) is some(c) {
    if c.is_letter() or c.is_digit() or c is '-' | '_' | 0 | 0x80..=0xFF {
      at += 1
    } else if c == '\\' and not newlines.has(css.get(at + 1) else ' ') {
      at = read_escape(css, at).end
    } else {
      break
    }
  }

  at
}

fn name_at(css: [u8], start: Size) -> Token {
  end = name_end(css, start)
  if end == start { return Token { kind: :other, end: start + 1 } }
  if css.get(end) != '(' { return Token { kind: :word, end } }

  argument = css.skip(end + 1, spaces)
  is_quoted = css.get(argument) is some('"' | '\'')
  if name_of(css[start..end]) == "url" and not is_quoted { return url_at(css, argument) }
  Token { kind: :function, end: end + 1 }
}

// The end of the input closes a string, but a line break makes it void.
fn string_at(css: [u8], start: Size) -> Token {
  var at = start + 1
  while css.get(at) is some(c) {
    if c == css[start] { return Token { kind: :string(start + 1, at), end: at + 1 } }
    if newlines.has(c) { return Token { kind: :other, end: at } }
    at = if c == '\\' { read_escape(css, at).end } else { at + 1 }
  }

  Token { kind: :string(start + 1, at), end: at }
}

// A quote or a parenthesis makes an unquoted url() void. So does a space, but the browsers that old
// sites were written for allowed one.
fn url_at(css: [u8], start: Size) -> Token {
  var at = start, is_void = false
  while css.get(at) is some(c) and c != ')' {
    if c is '"' | '\'' | '(' { is_void = true }
    at = if c == '\\' { read_escape(css, at).end } else { at + 1 }
  }

  Token { kind: if is_void { :other } else { :url(start, at) }, end: min(at + 1, css.size) }
}

fn unescape(css: [u8], start: Size, end: Size) -> Decoded {
  decoded.decode(css, start, end, '\\', (source, at) => read_escape(source, at))
}

// Reads the escape whose backslash is at `at`.
fn read_escape(css: [u8], at: Size) -> Escape {
  first = css.get(at + 1) else return Escape { text: "", end: at + 1 }
  if newlines.has(first) {
    return Escape { text: "", end: after_one_space(css, at + 1) }
  }

  digits = css[at + 1..].first_items(6).span(ascii_set("0123456789abcdefABCDEF"))
  if digits.parse_digits(16) is some(code) {
    char = if code == 0 { none } else { Char.of(u32(code)) }
    return Escape {
      text: "{char else '\u{fffd}'}",
      end: after_one_space(css, at + 1 + digits.size),
    }
  }

  // Any other byte stands for itself. One that isn't ASCII means nothing to CSS anyway.
  if first < 0x80 {
    Escape { text: "{Char(first)}", end: at + 2 }
  } else {
    Escape { text: "", end: at + 1 }
  }
}

fn after_one_space(css: [u8], at: Size) -> Size {
  if css[at..].starts_with("\r\n") { return at + 2 }
  if css.get(at) is some(c) and spaces.has(c) { at + 1 } else { at }
}
