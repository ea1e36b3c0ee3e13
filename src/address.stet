// Addresses on the web. They're read as leniently as a browser reads them, and each has one
// spelling, so two that name the same thing are equal.
import unicode
import url
import ./punycode

pub const max_size = 16 << 10

// An absolute address with no user and no fragment. Quotes, parentheses, angle brackets and spaces
// are percent-encoded, so in HTML or CSS only its `&` can need an escape.
pub type Address { pub readonly text: Text, scheme: Scheme, path_start: Size }
  claim is_inert(@text)

// Whether `text` can't end the attribute, string or url() that it's put in, or begin a fragment.
pub spec fn is_inert(text: [u8]) -> Bool {
  every c in text { is_inert_byte(c) }
}

spec fn is_inert_byte(c: u8) -> Bool {
  ' ' < c <= '~' and c is not '"' | '\'' | '`' | '(' | ')' | '<' | '>' | '\\' | '#'
}

table Scheme | default_port: Int {
  http       | 80
  https      | 443
  ftp        | 21
}

// What a reference names. `not_web` is for schemes such as mailto: and data:.
pub type Resolution = web(Address) | not_web | invalid

const slashes = ascii_set("/\\")
const line_breaks_and_tab = ascii_set("\t\r\n")
const scheme_bytes = ascii_set_where(c => c.is_letter() or c.is_digit() or c is '+' | '-' | '.')
const unreserved = ascii_set_where(c => c.is_letter() or c.is_digit() or c is '-' | '.' | '_' | '~')
const delimiters = ascii_set("!$&*+,;=:@/?")
const ipv6_bytes = ascii_set("0123456789abcdef:.")

// What a browser trims from the ends of a reference.
pub const padding = ascii_set_where(c => c <= ' ')

// Reads an absolute address.
pub fn parse(written: [u8]) -> Address? {
  :web(address) = resolve(none, written) else return none
  address
}

// Returns the host, without any port.
pub fn Address.host(self) -> [u8] {
  cut_port((@text.bytes.cut_bytes("://").1 else "").cut('/').0).0
}

// How a reference is written. An `absolute` one names the same place whatever document it's in. A
// `schemeless` one, such as //a.org/b, names a host and takes only its scheme from the document.
pub type Form = absolute | schemeless | relative

pub fn form_of(written: [u8]) -> Form {
  (scheme, rest) = cut_scheme(clean(written))
  if leading_slashes(rest) < 2 { return :relative }
  if scheme is none { :schemeless } else { :absolute }
}

// Resolves a reference in a document whose address is `base`.
pub fn resolve(base: read Address?, written: [u8]) -> Resolution {
  cleaned = clean(written)
  (scheme_name, rest) = cut_scheme(cleaned)
  address = if scheme_name is some(name) {
    scheme = Scheme.from_name(name.lower_ascii().utf8_lossy()) else return :not_web

    // On an http page, http:a.html is relative.
    if base is some(known) and known.scheme == scheme {
      known.join(rest)
    } else {
      from_host_on(scheme, rest)
    }
  } else {
    (base else return :invalid).join(rest)
  }

  if address is some(found) and found.text.size <= max_size { :web(found) } else { :invalid }
}

// Returns the path of a reference to the web, before it's resolved or given one spelling.
pub fn path_as_written(base: Address, written: [u8]) -> List<u8> {
  cleaned = clean(written)
  (scheme, rest) = cut_scheme(cleaned)
  has_host = leading_slashes(rest) >= 2 or scheme?.equals_no_case_ascii(base.scheme.name) == false
  path_and_query = if has_host { cut_authority(rest).1 } else { rest }
  copy path_and_query.cut('?').0
}

// Drops the fragment, and the white space that a browser ignores.
pub fn clean(written: [u8]) -> List<u8> {
  trimmed = written.trim_chars(padding)
  trimmed[..trimmed.find_or_end('#')].filter(c => not line_breaks_and_tab.has(c))
}

fn cut_scheme(reference: [u8]) -> ([u8]?, [u8]) {
  end = reference.skip(0, scheme_bytes)
  if end > 0 and reference[0].is_letter() and reference.get(end) == ':' {
    (reference[..end], reference[end + 1..])
  } else {
    (none, reference)
  }
}

fn leading_slashes(reference: [u8]) -> Int { reference.skip(0, slashes) }

// Resolves a reference that has no scheme.
fn Address.join(self, reference: [u8]) -> Address? {
  if reference.size > max_size { return none }
  if reference.is_empty() { return self }
  if leading_slashes(reference) >= 2 { return from_host_on(@scheme, reference) }

  path = @text[@path_start..].cut('?').0
  kept = if leading_slashes(reference) == 1 {
    ""
  } else if reference[0] == '?' {
    path
  } else {
    path.cut_last('/').0 + "/"
  }

  assemble(@scheme, @text[..@path_start], concat([kept, reference]))
}

// Reads what follows a scheme's colon.
fn from_host_on(scheme: Scheme, written: [u8]) -> Address? {
  // Normalizing a host can make it many times longer, so the size is checked first too.
  if written.size > max_size { return none }

  (authority, path_and_query) = cut_authority(written)
  (host, port) = cut_port(authority.cut_last('@').1 else authority)
  origin = "{scheme.name}://{try normal_host(host)}{try normal_port(scheme, port else "")}"
  assemble(scheme, origin, path_and_query)
}

// Returns the user, host and port, and then the path and query.
fn cut_authority(written: [u8]) -> ([u8], [u8]) {
  rest = written.trim_start_chars(slashes)
  end = rest.find_in_or_end(ascii_set("/\\?"))
  (rest[..end], rest[end..])
}

// The colons inside an IPv6 address don't begin a port.
fn cut_port(host_and_port: [u8]) -> ([u8], [u8]?) {
  if host_and_port.ends_with("]") { (host_and_port, none) } else { host_and_port.cut_last(':') }
}

fn normal_host(written: [u8]) -> Text? {
  claim if result is some(host) { is_inert(host) }

  if written.strip_prefix("[")?.strip_suffix("]") is some(inside) {
    number = inside.lower_ascii()
    if not number.has(':') or not number.all(c => ipv6_bytes.has(c)) { return none }
    return "[{number.utf8_lossy()}]"
  }

  decoded = written.percent_decode_lenient().lower_ascii()
  name = try decoded.utf8()
  folded = if name.is_ascii() {
    name
  } else {
    unicode.nfc(name.char_list().map(char => in_host(char)).join(""))
  }

  var labels = List<Text>()
  for label in folded.trim_suffix(".").split('.') {
    labels.push(try punycode.label_to_ascii(label))
  }

  if labels.all(label => is_label(label)) { labels.join(".") } else { none }
}

// What a character stands for in a host, by UTS 46.
fn in_host(char: Char) -> Text {
  match char {
    'ß' | 'ς' | '\u{200c}' | '\u{200d}' => "{char}"
    'ẞ' => "ß"
    _ if unicode.is_default_ignorable(char) => ""
    else => unicode.fold_full(unicode.nfkc("{char}")).replace("。", ".")
  }
}

fn is_label(label: Str) -> Bool {
  not label.is_empty() and label.bytes.all(c => unreserved.has(c))
}

fn normal_port(scheme: Scheme, digits: [u8]) -> Text? {
  claim if result is some(port) { is_inert(port) }

  if digits.is_empty() { return "" }
  port = try digits.parse_digits_max(10, 65_535)
  if port == scheme.default_port { "" } else { ":{port}" }
}

fn assemble(scheme: Scheme, origin: Str, path_and_query: [u8]) -> Address {
  proved require is_inert(origin)

  (written_path, query) = path_and_query.cut('?')
  path = normal_escapes(written_path.replace("\\", "/"))

  // normal_escapes has already turned each %2e into a dot.
  proof dots_leave_it_inert(path, "")
  var text = origin
    + if path.is_empty() { "/" } else { url.remove_dot_segments(path, escaped_dots: false) }
  if query is some(written) { text += "?{normal_escapes(written)}" }
  Address { text, scheme, path_start: origin.size }
}

// A delimiter means something else when it's escaped, so it's kept as it was written. Every other
// byte is escaped unless it's unreserved.
fn normal_escapes(written: [u8]) -> Text {
  claim is_inert(result)

  var text = "", at = 0
  while at < written.size {
    escaped = if written[at] == '%' {
      written.slice(at + 1, at + 3)?.parse_digits(16)
    } else {
      none
    }

    byte = u8(escaped else written[at])
    if unreserved.has(byte) or (escaped is none and delimiters.has(byte)) {
      text.push(byte)
    } else {
      text.add([byte].percent_encode())
    }

    at += if escaped is none { 1 } else { 3 }
  }

  text
}

proof fn dots_leave_it_inert(input: [u8], output: [u8]) {
  require is_inert(input), is_inert(output)
  claim is_inert(url.remove_dot_segments_spec(input, output))
}
