import random { Rng }
import ./helpers { address_of, sameness_of }

fn are_same(lines: [Str], a: Str, b: Str) -> Bool {
  sameness = sameness_of(lines)
  sameness.key(address_of(a).text) == sameness.key(address_of(b).text)
}

test "each step makes some spellings the same" {
  (lines, a, b): (List<Str>, Str, Str) = each(
    (["scheme"], "https://a:443/", "http://a/"),
    (["scheme"], "https://a:8080/", "http://a:8080/"),
    (["www"], "ftp://WWW.a/", "ftp://a/"),
    (["case"], "http://a/Logo.GIF?Q", "http://a/logo.gif?Q"),
    (["index i.htm", "index j"], "http://a/i.htm?q/j", "http://a/j?q/j"),
    (["index I.htm", "case"], "http://a/i.HTM", "http://a/"),
    (["slash"], "http://a/b/?q", "http://a/b?q"),
    (["slash", "index i"], "http://a/b/i", "http://a/b"),
    (["without s", "without t"], "http://a/?s=1&a&t&b=s&s=", "http://a/?a&b=s"),
    (["without s"], "http://a/?s=1?x&", "http://a/"),
    (["www"], "http://a/?", "http://a/"),
  )
  expect are_same(lines, a, b)
  expect not are_same([], a, b)
}

test "a step applies once, and to nothing else" {
  (lines, a, b): (List<Str>, Str, Str) = each(
    (["scheme"], "https://a:80/", "http://a/"),
    (["scheme"], "https://a/", "http://a:443/"),
    (["scheme"], "ftp://a/", "http://a/"),
    (["www"], "http://www.www.a/", "http://www.a/"),
    (["www"], "http://www2.a/", "http://a/"),
    (["case"], "http://a/?Q", "http://a/?q"),
    (["case"], "http://a/É", "http://a/é"),
    (["index i"], "http://a/I", "http://a/"),
    (["index i"], "http://a/i/", "http://a/"),
    (["index i"], "http://a/b/i", "http://a/b"),
    (["index i", "slash"], "http://a/i/", "http://a/"),
    (["slash"], "http://a/b//", "http://a/b/"),
    (["slash"], "http://a/?q/", "http://a/?q"),
    (["without s", "case"], "http://a/?S=1", "http://a/"),
    (["without s"], "http://a/?s%3D1", "http://a/"),
    (["without s"], "http://a/?a;s=1", "http://a/?a"),
    (["without s"], "http://a/?a&&s", "http://a/?a"),
    (["without s"], "http://a/b&s", "http://a/b"),
  )
  expect not are_same(lines, a, b)
}

test "a name is 1 to 100 letters, digits, dots, underscores or hyphens" {
  step: [u8] = each("index", "without")
  expect parse_step([step, each("aZ09._-", "a".repeat(100)).bytes]) is not none
  expect parse_step([step, each("", "a".repeat(101), "a=", "a~", "é", "a b").bytes]) is none
}

const all_lines: [Str] = [
  "scheme", "www", "case", "index i", "index J", "slash", "without s", "without T",
]

fn some_of(edit rng: Rng, choices: [Str], most: Int) -> List<Text> {
  List.filled_by(rng.below(most + 1), _ => copy choices[rng.below(choices.size)])
}

// This takes the steps on the parts that it made the address from, so it parses nothing.
test "a key is what the steps leave, whatever the order of their lines" (seed: u64) {
  var rng = random.new(seed)
  lines = some_of(edit rng, all_lines, 10)
  var scheme = ["http", "https", "ftp"][rng.below(3)]
  var labels = some_of(edit rng, ["www", "wwwa"], 2) + ["a"]
  port = ["", ":8"][rng.below(2)]
  var segments = some_of(edit rng, ["", "i", "I", "j", "J", "ii"], 3)
  if segments.is_empty() { segments.push("") }
  var parts = some_of(edit rng, ["", "s", "s=1", "ss", "S", "T=/i?", "t", "a=s"], 3)
  query = if parts.is_empty() { "" } else { "?" + parts.join("&") }
  address = "{scheme}://{labels.join(".")}{port}/{segments.join("/")}{query}"
  expect address_of(address).text == address

  if lines.has("scheme") and scheme == "https" { scheme = "http" }
  if lines.has("www") and labels[0] == "www" { _ = labels.remove(0) }
  var names = lines.filter_map(line => copy try line.strip_prefix("index "))
  if lines.has("case") {
    segments = segments.map(segment => segment.lower_ascii())
    names = names.map(name => name.lower_ascii())
  }

  last = segments.size - 1
  if names.has(segments[last]) { segments[last] = "" }
  if lines.has("slash") and segments[last] == "" { _ = segments.pop() }
  for line in lines {
    name = line.strip_prefix("without ") else continue
    parts.retain(part => part != name and not part.starts_with("{name}="))
  }

  path = segments.map(segment => "/{segment}").join("")
  ending = if lines.is_empty() {
    query
  } else if parts.is_empty() or parts == [""] {
    ""
  } else {
    "?" + parts.join("&")
  }

  expect sameness_of(lines.map(line => line[..])).key(address).utf8_lossy()
    == "{scheme}://{labels.join(".")}{port}{path}{ending}"
}
