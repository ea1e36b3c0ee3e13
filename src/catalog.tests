fn catalog_of(times: [Timestamp]) -> Catalog {
  var catalog = Catalog.new()
  for time in times { catalog.add("a", time) }
  catalog
}

test "the nearest capture wins, and a tie goes to the earlier one" {
  var catalog = catalog_of([30, 10, 20, 20])
  expect [0, 14, 15, 16, 20, 25, 99].map(wanted => catalog.nearest("a", wanted) else -1)
    == [10, 10, 10, 20, 20, 20, 30]
  expect catalog.nearest("b", 10) is none
}

type Step = add(u8) | look_up(u8)

test "lookups between additions agree with a search of every capture" (steps: List<Step>) {
  var catalog = Catalog.new(), times = List<Int>()
  for step in steps {
    match step {
      :add(time) => {
        catalog.add("a", time)
        times.push(time)
      }
      :look_up(wanted) => {
        best = times.min_by(time => ((time - wanted).abs(), time))
        expect (catalog.nearest("a", wanted) else -1) == (best else -1)
      }
    }
  }
}
