// Which spellings of an address a caller has said are the same. Each address has a key, which is
// what the steps that were asked for leave of it, and two are the same if their keys are equal.

pub type Step = scheme | www | case | index(Name) | slash | without(Name)
type Name = List<u8>

const max_name_size = 100
const name_bytes = ascii_set_where(c => c.is_letter() or c.is_digit() or c is '.' | '_' | '-')

// Reads the words that follow `same`.
pub fn parse_step(words: [[u8]]) -> Step? {
  match words {
    ["scheme"] => :scheme
    ["www"] => :www
    ["case"] => :case
    ["index", name] => :index(try parse_name(name))
    ["slash"] => :slash
    ["without", name] => :without(try parse_name(name))
    else => none
  }
}

fn parse_name(word: [u8]) -> Name? {
  is_name = 1 <= word.size <= max_name_size and word.all(c => name_bytes.has(c))
  if is_name { copy word } else { none }
}

pub type Sameness {
  pub readonly has_steps: Bool = false,
  ignores_scheme: Bool = false,
  ignores_www: Bool = false,
  ignores_case: Bool = false,
  index_names: List<Name> = [],  // as they were written, since `same case` may come later
  ignores_slash: Bool = false,
  parameters: Set<Name> = Set(),
}

pub fn Sameness.new() -> Sameness { Sameness {} }

pub fn Sameness.add(edit self, step: Step) {
  @has_steps = true
  match step {
    :scheme => @ignores_scheme = true
    :www => @ignores_www = true
    :case => @ignores_case = true
    :index(name) => @index_names.push(name)
    :slash => @ignores_slash = true
    :without(name) => _ = @parameters.add(name)
  }
}

// Returns the key of an address that's in its one spelling.
pub fn Sameness.key(self, address: [u8]) -> List<u8> {
  claim result == @key_of(address)

  if not @has_steps { return copy address }

  (location, query) = address.cut('?')
  (scheme, rest) = location.cut_bytes("://")
  (host, path) = (rest else "").cut('/')
  concat([
    if @ignores_scheme and scheme == "https" { "http" } else { scheme },
    "://",
    if @ignores_www { host.strip_prefix("www.") else host } else { host },
    @path_key(concat(["/", path else ""])),
    @query_key(query else ""),
  ])
}

fn Sameness.path_key(self, take path: List<u8>) -> List<u8> {
  claim result == @path_key_of(old path)

  if @ignores_case { path = path.lower_ascii() }
  last_segment = path.cut_last('/').1 else ""
  if @is_index(last_segment) { path.truncate(path.size - last_segment.size) }
  if @ignores_slash and path.ends_with("/") { _ = path.pop() }
  path
}

fn Sameness.is_index(self, segment: [u8]) -> Bool {
  @index_names.any(name => if @ignores_case {
    segment.equals_no_case_ascii(name)
  } else {
    name == segment
  })
}

fn Sameness.query_key(self, query: [u8]) -> List<u8> {
  claim result == @query_key_of(query)

  kept = query.split('&').list().filter(part => not @parameters.has(part.cut('=').0)).join("&")
  if kept.is_empty() { [] } else { concat(["?", kept]) }
}

// This and the next two are the key as claims speak of it.
pub spec fn Sameness.key_of(self, address: [u8]) -> [u8] {
  opaque
  if not @has_steps { return address }

  (location, query) = address.cut('?')
  (scheme, rest) = location.cut_bytes("://")
  (host, path) = (rest else "").cut('/')
  (if @ignores_scheme and scheme == "https" { "http" } else { scheme })
    + "://"
    + (if @ignores_www and host.starts_with("www.") { host[4..] } else { host })
    + @path_key_of("/" + (path else ""))
    + @query_key_of(query else "")
}

spec fn Sameness.path_key_of(self, written: [u8]) -> [u8] {
  opaque
  path = if @ignores_case { written.lower_ascii() } else { written }
  last_segment = path.cut_last('/').1 else ""
  is_index = any name in @index_names {
    last_segment == if @ignores_case { name.lower_ascii() } else { name }
  }

  folder = if is_index { path[..path.size - last_segment.size] } else { path }
  if @ignores_slash and folder.ends_with("/") { folder[..folder.size - 1] } else { folder }
}

spec fn Sameness.query_key_of(self, query: [u8]) -> [u8] {
  opaque
  kept = query.parts('&').filter(part => not @parameters.has(part.cut('=').0)).join("&")
  if kept.is_empty() { "" } else { "?" + kept }
}
