import ./helpers { address_of }
import ./timestamp { one_second }

test "where each kind of reference goes" {
  saved = address_of("http://s/saved")
  lost = address_of("http://s/lost")
  var catalog = Catalog.new(), linker = Linker("/web/", 60 * one_second)
  catalog.add(saved.text, 0)

  expect linker.destination(
    edit catalog,
    each(Role.all),
    each(Target.absolute(saved), :relative(saved)),
  ) == "/web/19700101000000/http://s/saved"
  expect linker.destination(edit catalog, :embed, :invalid) == "/web/invalid"
  expect linker.destination(edit catalog, :link, :invalid) is none
  expect linker.destination(edit catalog, :base, :absolute(lost))
    == "/web/19700101000100/http://s/lost"
  expect linker.missing.is_empty()

  expect linker.destination(edit catalog, :embed, :absolute(lost))
    == "/web/19700101000100/http://s/lost"
  expect linker.destination(edit catalog, :link, :relative(lost)) == "http://s/lost"
  expect linker.destination(edit catalog, :link, :absolute(lost)) is none
  expect linker.missing.keys() == ["http://s/lost"]
}

expect is_archive(each("/", "/web/", "https://archive.example:8443/a_b/"))
expect not is_archive(each("", "web/", "/web", "//live.example/", "http://", "/a b/", "/a\"/"))
