import ./address { Form }
import ./helpers { address_of, live_hosts_of, sameness_of }
import ./timestamp { one_second }

test "where each kind of reference goes" {
  saved = address_of("http://s/saved")
  lost = address_of("http://s/lost")
  var catalog = Catalog.new(), linker = Linker("/web/", 60 * one_second, "http://s/")
  catalog.add(saved.text, 0)

  expect linker.destination(edit catalog, each(Role.all), :web(saved, each(Form.all)))
    == "/web/19700101000000/http://s/saved"
  loaded = each(Role.image_or_style, :embed, :pinned_embed)
  expect linker.destination(edit catalog, loaded, :invalid) == "/web/invalid"
  expect linker.destination(edit catalog, :link, :invalid) is none
  expect linker.destination(edit catalog, :base, :web(lost, :absolute))
    == "/web/19700101000100/http://s/lost"
  expect linker.missing.is_empty()

  expect linker.destination(edit catalog, loaded, :web(lost, :absolute))
    == "/web/19700101000100/http://s/lost"
  expect linker.destination(edit catalog, :link, :web(lost, :relative)) == "http://s/lost"
  expect linker.destination(edit catalog, :link, :web(lost, :absolute)) is none
  expect linker.missing.keys() == ["http://s/lost"]
}

test "only an image of the document's own address keeps to its spelling" {
  var catalog = Catalog.new(sameness_of(["www"]))
  catalog.add("http://s/", 0)
  catalog.add("http://s/other", 0)
  var linker = Linker("/web/", 60 * one_second, catalog.sameness.key("http://s/"))
  own: Target = :web(address_of("http://www.s/"), :absolute)
  other: Target = :web(address_of("http://www.s/other"), :absolute)

  expect linker.destination(edit catalog, each(Role.all), other)
    == "/web/19700101000000/http://s/other"
  expect linker.destination(edit catalog, each(Role.link, :base), own)
    == "/web/19700101000000/http://s/"
  expect linker.missing.is_empty()

  loaded = each(Role.image_or_style, :embed, :pinned_embed)
  expect linker.destination(edit catalog, loaded, own) == "/web/19700101000100/http://www.s/"
  expect linker.missing.keys() == ["http://www.s/"]

  catalog.add("http://www.s/", 300 * one_second)
  expect linker.destination(edit catalog, loaded, own) == "/web/19700101000500/http://www.s/"
}

test "where each kind of reference to a live host goes" {
  saved = address_of("http://t/saved")
  lost = address_of("http://t/lost")
  var catalog = Catalog.new()
  var linker = Linker("/web/", 60 * one_second, "http://s/", Frozen.of(live_hosts_of(["t"])))
  catalog.add(saved.text, 0)

  expect linker.destination(edit catalog, each(Role.all), :web(saved, :absolute))
    == "/web/19700101000000/http://t/saved"
  role = each(Role.link, :embed)
  expect linker.destination(edit catalog, role, :web(lost, :absolute)) is none
  expect linker.destination(edit catalog, role, :web(lost, :relative)) == "http://t/lost"
  expect linker.destination(edit catalog, :link, :web(lost, :schemeless)) == "http://t/lost"
  expect linker.destination(edit catalog, :embed, :web(lost, :schemeless)) is none
  expect linker.destination(edit catalog, :base, :web(lost, :absolute))
    == "/web/19700101000100/http://t/lost"
  expect linker.missing.is_empty() and linker.missing_size == 0

  archived = each(Role.image_or_style, :pinned_embed)
  expect linker.destination(edit catalog, archived, :web(lost, :absolute))
    == "/web/19700101000100/http://t/lost"
  expect linker.destination(edit catalog, :embed, :web(address_of("http://s/lost"), :absolute))
    == "/web/19700101000100/http://s/lost"
  expect linker.missing.keys() == ["http://t/lost", "http://s/lost"]
}

expect is_archive(each("/", "/web/", "https://archive.example:8443/a_b/"))
expect not is_archive(each("", "web/", "/web", "//live.example/", "http://", "/a b/", "/a\"/"))
