import ./catalog { Catalog }

expect parse("19700101000100") == 60 * one_second
expect parse("2001-02-03") == parse("20010203000000")
expect parse("2001-02-03T05:05:06.9+01:00") == 981_173_106_900_000
expect digits(981_173_106_900_000) == "20010203040506"
expect digits(-1) == "19691231235959"

test "a date that doesn't exist is refused" {
  text = each("", "2001", "20010229000000", "20010101240000", "+2001010100000", "2001-13-01")
  expect parse(text) is none
}

test "the digits of a timestamp read back as the start of its second" (timestamp: Timestamp) {
  expect parse(digits(timestamp)) == timestamp - timestamp.floor_mod(one_second)
}

type Micros = Int where -3_000_000 <= it <= 3_000_000

fn written(micros: Micros) -> Timestamp {
  parse("{Moment.epoch() + 1us * micros}") else panic("not a time")
}

test "the capture that's chosen is the nearest by the times as they were written" (
  captures: List<Micros>,
  wanted: Micros,
) {
  var catalog = Catalog.new()
  for capture in captures { catalog.add("a", written(capture)) }
  nearest = captures.min_by(capture => ((capture - wanted).abs(), capture))
  expect catalog.nearest("a", written(wanted)) == nearest.map(capture => written(capture))
}
