import ./address { Address }
import ./catalog { Catalog }
import ./document { Kind }
import ./linker { Linker }
import ./live_hosts { LiveHosts }
import ./reference { Reference }
import ./rewriter { Limits, Rewriter }
import ./sameness { Sameness }
import ./timestamp { one_second }

pub fn address_of(text: Str) -> Address { address.parse(text) else panic("not an address") }

// Each line is what follows `same`.
pub fn sameness_of(lines: [Str]) -> Sameness {
  var all = Sameness.new()
  for line in lines {
    all.add(sameness.parse_step(line.bytes.words().list()) else panic("not a step"))
  }

  all
}

pub fn live_hosts_of(hosts: [Str]) -> LiveHosts {
  var all = LiveHosts.new()
  for host in hosts {
    all.add(live_hosts.parse_host(host) else panic("not a host"))
  }

  all
}

pub fn in_srcdoc(source: Str) -> Text {
  "<iframe srcdoc='{source.replace("&", "&amp;").replace("'", "&#39;")}'></iframe>"
}

// Returns `source` with each reference replaced by its address, in «» for a link and in [] for
// anything else.
pub fn marked(source: [u8], references: [Reference]) -> Text {
  var text = "", at = 0
  for each in references {
    target = match each.subject {
      :place(:web(found, _)) => found.text
      :place(:invalid) => "invalid"
      :document(inner) => inner.kind.name
    }

    text += source[at..each.start].utf8_lossy()
    text += if each.role is :link { "«{target}»" } else { "[{target}]" }
    at = each.end
  }

  text + source[at..].utf8_lossy()
}

// The document is of 1970-01-01 00:01:00, and the archive is /w/.
pub fn rewriter_of(
  kind: Kind,
  text: Str,
  catalog: Catalog,
  limits: Limits,
  live: [Str] = [],
) -> Rewriter {
  linker =
    Linker("/w/", 60 * one_second, catalog.sameness.key(text), Frozen.of(live_hosts_of(live)))
  Rewriter(kind, address_of(text), linker, limits)
}

// Feeds a whole document to `rewriter`, and returns each output that it gives.
pub fn run(
  edit rewriter: Rewriter,
  edit catalog: Catalog,
  source: [u8],
  chunk_size: Int,
) -> List<List<u8>> {
  var outputs = List<List<u8>>()
  for chunk in source.chunks(chunk_size) {
    rewriter.feed(edit catalog, chunk)
    while rewriter.next_output(edit catalog, false) is some(output) { outputs.push(output) }
  }

  while rewriter.next_output(edit catalog, true) is some(output) { outputs.push(output) }
  outputs
}
