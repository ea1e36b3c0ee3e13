import ./helpers { address_of, live_hosts_of }

fn is_live(hosts: [Str], address: Str) -> Bool {
  live_hosts_of(hosts).has(address_of(address).host())
}

test "a host takes in its subdomains, with any scheme, port or spelling" {
  address = each(
    "http://tube.com/",
    "https://a_b.WWW.Tube.com:8080/x",
    "ftp://ann:pw@tube.com./",
    "http://%74ube。com/",
    "http://{"a.".repeat(8000)}tube.com/",
  )
  expect is_live(["b.org", "tUBE.com"], address)
  expect not is_live(each(List<Str>(), ["b.org"], [".tube.com"], ["tube.com."]), address)
}

test "a live host's name elsewhere in an address doesn't count" {
  address = each(
    "http://mytube.com/",
    "http://my-tube.com/",
    "http://com/",
    "http://tube.com.b.org/",
    "http://tube.com@b.org/",
    "http://b.org/a.tube.com",
    "http://b.org?.tube.com",
    "http://b.org:80/",
    "http://b.org:8/",
    "http://[::1.8]/",
    "http://[1.8:1]:8/",
  )
  expect not is_live(["tube.com", "8"], address)
}

test "a host is 1 to 253 letters, digits, dots or hyphens" {
  longest = "a".repeat(253)
  expect is_live([longest], "http://{each("", "b.")}{longest}/")
  expect not is_live([longest], "http://a{longest}/")
  expect parse_host("aZ09.-") == "az09.-".bytes
  expect parse_host(each("", longest + "a", "a_b", "a:80", "a/", "*.a", "é", "[::1]")) is none
}

fn name_of(labels: [u8]) -> Text {
  (["b"] + labels.first_items(4).map(n => ["a", "b", "ab"][n % 3])).reversed().join(".")
}

test "a host is live just when it's listed, or ends in a dot and one that is" (
  listed: List<List<u8>>,
  labels: List<u8>,
) {
  (names, host) = (listed.first_items(3).map(each => name_of(each)), name_of(labels))
  expect is_live(names.map(name => name[..]), "http://{host}{each("", ":8")}/")
    == names.any(name => host == name or host.ends_with(".{name}"))
}
