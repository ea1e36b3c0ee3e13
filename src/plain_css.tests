// A slow reader of CSS that stands in for a browser. It follows CSS Syntax Level 3, and shares no
// code with css.stet.

type Kind = blank | name | at_keyword | function | open | close | string | url | other

// `value` has its escapes undone.
data Token { kind: Kind, value: Text, written: Text }

type Reader { chars: List<Char>, at: Int = 0 }

fn Reader.peek(self, ahead: Int = 0) -> Char? { @chars.get(@at + ahead) }

fn Reader.next(edit self) -> Char? {
  char = try @peek()
  @at += if char == '\r' and @peek(1) == '\n' { 2 } else { 1 }
  char
}

fn Reader.skip(edit self, text: Str) -> Bool {
  if @chars[@at..].first_items(text.size) != text.char_list() { return false }
  @at += text.size
  true
}

fn is_newline(char: Char?) -> Bool { char is some('\n' | '\r' | '\u{c}') }
fn is_space(char: Char?) -> Bool { is_newline(char) or char is some(' ' | '\t') }

// Reads what follows a backslash.
fn Reader.escape(edit self) -> Text {
  var code = 0, digits = 0
  while digits < 6 and @peek()?.to_digit(16) is some(digit) {
    code = code * 16 + digit
    digits += 1
    @at += 1
  }

  if digits == 0 {
    char = @next() else return ""
    return if is_newline(char) { "" } else { "{char}" }
  }

  if is_space(@peek()) { _ = @next() }
  if code != 0 and Char.of(u32(code)) is some(char) { "{char}" } else { "\u{fffd}" }
}

fn Reader.name(edit self) -> Text {
  var name = ""
  while @peek() is some(char) {
    if char is 'a'..='z' | 'A'..='Z' | '0'..='9' | '-' | '_' or Int(char) >= 128 {
      name.push_char(char)
      @at += 1
    } else if not is_newline(@peek(1)) and @skip("\\") {
      name += @escape()
    } else {
      break
    }
  }

  name.lower_ascii()
}

fn Reader.string(edit self, quote: Char) -> (Kind, Text) {
  var value = ""
  loop {
    if is_newline(@peek()) { return (:other, "") }
    char = @next() else quote
    if char == quote { return (:string, value) }
    value += if char == '\\' { @escape() } else { "{char}" }
  }
}

// Unlike the standard, this allows white space inside the address, as old browsers did.
fn Reader.url(edit self) -> (Kind, Text) {
  var value = "", kind = Kind.url
  while @next() is some(char) and char != ')' {
    if char is '"' | '\'' | '(' { kind = :other }
    value += if char == '\\' { @escape() } else { "{char}" }
  }

  (kind, value)
}

fn Reader.token(edit self) -> (Kind, Text) {
  if @skip("/*") {
    while not @skip("*/") and @next() is not none {}
    return (:blank, "")
  }

  start = @at
  name = @name()
  if @at > start {
    if not @skip("(") { return (:name, name) }
    var ahead = 0
    while is_space(@peek(ahead)) { ahead += 1 }
    is_quoted = @peek(ahead) is some('"' | '\'')
    return if name == "url" and not is_quoted { @url() } else { (:function, name) }
  }

  char = @next() else panic("no token is left")
  match char {
    '"' | '\'' => @string(char)
    '@' => (:at_keyword, @name())
    '#' => (:other, @name())
    '(' => (:open, "")
    ')' => (:close, "")
    else => (if is_space(char) { :blank } else { :other }, "")
  }
}

fn tokens_of(css: Str) -> List<Token> {
  var reader = Reader { chars: css.char_list() }, tokens = List<Token>()
  while reader.peek() is not none {
    start = reader.at
    (kind, value) = reader.token()
    written = reader.chars[start..reader.at].map(char => "{char}").join("")
    tokens.push(Token { kind, value, written })
  }

  tokens
}

// Returns the position after the token at `start`, or after the brackets that it opens.
fn component_end(tokens: [Token], start: Int) -> Int {
  closer = match tokens[start].written[..] {
    "[" => "]"
    "\{" => "}"
    _ if tokens[start].kind is :function | :open => ")"
    else => return start + 1
  }

  var at = start + 1
  while at < tokens.size and tokens[at].written != closer { at = component_end(tokens, at) }
  min(at + 1, tokens.size)
}

// An at-keyword begins no rule in parentheses, or in a declaration's value.
fn may_begin_rule(before: [Token]) -> Bool {
  before.last_where(token => token.written is ":" | ";" | "\{" | "}")?.written != ":"
}

// Returns the position after the condition that begins at `start`.
fn condition_end(tokens: [Token], start: Int) -> Int {
  var at = start
  while at < tokens.size and tokens[at].written is not "\{" | ";" | "}" {
    at = component_end(tokens, at)
  }

  at
}

// Expects `after` to have the same bytes as `before` outside its addresses, to keep their
// fragments and its conditions, and to load nothing live. Returns the addresses that were put in.
pub fn expect_only_archived(before: Str, after: Str) -> List<Text> {
  (old_tokens, tokens) = (tokens_of(before), tokens_of(after))
  expect tokens.size == old_tokens.size

  var addresses = List<Text>(), functions = List<Text>(), rule = "", is_first_in_rule = false
  var unchanged_until = 0
  for at, old_token in old_tokens {
    token = tokens[at]
    if at < unchanged_until {
      expect token == old_token
      continue
    }

    if token.kind is :at_keyword
        and token.value is "document" | "-moz-document" | "supports"
        and functions.is_empty()
        and may_begin_rule(tokens[..at]) {
      unchanged_until = condition_end(tokens, at + 1)
    }

    is_string = token.kind is :string
    is_address = token.kind is :url or (is_string and functions.last() is some("url" | "image-set"))
    is_import = is_string and rule == "import"
    address = token.value.cut('#').0.trim()

    if token.written != old_token.written {
      expect token.kind == old_token.kind and (is_address or is_import)
      expect token.value.cut('#').1 == old_token.value.cut('#').1
      expect token.written.cut('#').1 == old_token.written.cut('#').1
      addresses.push(address)
    }

    if (is_address and rule != "namespace") or (is_import and is_first_in_rule) {
      expect address.is_empty() or address.starts_with("/w/") or has_other_scheme(address)
    }

    match token.kind {
      :at_keyword => rule = token.value
      :function | :open => functions.push(token.value)
      :close => _ = functions.pop()
      else => if token.written is ";" | "\{" { rule = "" }
    }

    if token.kind is not :blank { is_first_in_rule = token.kind is :at_keyword }
  }

  addresses
}

// Pieces that are run together can make a scheme such as savedhttp:, which leads nowhere.
fn has_other_scheme(address: Str) -> Bool {
  (scheme, rest) = address.replace("\r", "").replace("\n", "").cut(':')
  rest is not none
    and scheme.lower_ascii() is not "http" | "https" | "ftp"
    and scheme.bytes.first()?.is_letter() == true
    and scheme.bytes.all(c => c.is_letter() or c.is_digit() or c is '+' | '-' | '.')
}
