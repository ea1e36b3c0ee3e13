// The hosts that a caller has said are in no danger. Each one takes in its subdomains.

const max_host_size = 253
const host_bytes = ascii_set_where(c => c.is_letter() or c.is_digit() or c is '.' | '-')

// It's in lower case, as the host of an address is.
pub type Host = List<u8> where 1 <= it.size <= max_host_size

pub fn parse_host(word: [u8]) -> Host? {
  if word.all(c => host_bytes.has(c)) { Host.of(word.lower_ascii()) } else { none }
}

pub type LiveHosts { hosts: Set<List<u8>> = Set() }
  claim every host in @hosts { 1 <= host.size <= max_host_size }

pub fn LiveHosts.new() -> LiveHosts {
  claim every host: List<u8> { not result.covers(host) }

  LiveHosts {}
}

// Whether `host` is `listed`, or ends in a dot and `listed`.
pub spec fn is_under(host: [u8], listed: [u8]) -> Bool {
  host == listed or host.ends_with("." + listed)
}

pub spec fn LiveHosts.covers(self, host: [u8]) -> Bool {
  any listed in @hosts { is_under(host, listed) }
}

pub fn LiveHosts.add(edit self, listed: Host) {
  // No other host becomes live, and none stops being so.
  claim every host: List<u8> {
    @covers(host) == ((old self).covers(host) or is_under(host, listed))
  }

  @hosts.add(listed)
}

pub fn LiveHosts.is_empty(self) -> Bool { @hosts.is_empty() }

pub fn LiveHosts.has(self, host: [u8]) -> Bool {
  claim result == @covers(host)

  // A host may have thousands of labels, so only the endings that could be listed are looked up.
  for start in max(host.size - max_host_size, 0)..host.size {
    invariant every listed in @hosts {
      if is_under(host, listed) { start <= host.size - listed.size }
    }

    if (start == 0 or host[start - 1] == '.') and @hosts.has(host[start..]) { return true }
  }

  false
}
