import ./helpers { sameness_of }

fn catalog_of(times: [Timestamp]) -> Catalog {
  var catalog = Catalog.new()
  for time in times { catalog.add("a", time) }
  catalog
}

test "the nearest capture wins, and a tie goes to the earlier one" {
  var catalog = catalog_of([30, 10, 20, 20])
  expect [0, 14, 15, 16, 20, 25, 99].map(wanted => catalog.nearest("a", wanted) else -1)
    == [10, 10, 10, 20, 20, 20, 30]
  expect catalog.nearest("b", 10) is none
}

type Step = add(u8) | look_up(u8)

test "lookups between additions agree with a search of every capture" (steps: List<Step>) {
  var catalog = Catalog.new(), times = List<Int>()
  for step in steps {
    match step {
      :add(time) => {
        catalog.add("a", time)
        times.push(time)
      }
      :look_up(wanted) => {
        best = times.min_by(time => ((time - wanted).abs(), time))
        expect (catalog.nearest("a", wanted) else -1) == (best else -1)
      }
    }
  }
}

// Addresses that have the same letter are the same under `same scheme` and `same www`.
const spellings: [(Str, Char)] = [
  ("https://a/", 'a'),
  ("http://www.a/", 'a'),
  ("http://a/", 'a'),
  ("https://www.a/", 'a'),
  ("http://www.www.a/", 'b'),
  ("http://a/b", 'c'),
  ("ftp://a/", 'd'),
]

test "lookups among spellings agree with a search of every capture" (steps: List<(Bool, u8, u8)>) {
  var catalog = Catalog.new(sameness_of(["scheme", "www"])), listed = List<(Capture, Char)>()
  period = each(3, 20)
  for (is_capture, choice, number) in steps {
    (address, letter) = spellings[choice % spellings.size]
    time = Int(number) % period - 2
    if is_capture {
      catalog.add(address, time)
      listed.push((Capture { address, time }, letter))
      continue
    }

    same = listed.filter(each => each.1 == letter).map(each => copy each.0)
    best = same.min_by(
      each => ((each.time - time).abs(), each.time, each.address != address, each.address[..])
    )
    expect catalog.nearest_same(address, catalog.sameness.key(address), time) == best
  }
}
