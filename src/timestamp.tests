expect parse("19700101000100") == 60
expect parse("2001-02-03") == parse("20010203000000")
expect parse("2001-02-03T05:05:06.9+01:00") == parse("20010203040506")
expect digits(981_173_106) == "20010203040506"

test "a date that doesn't exist is refused" {
  text = each("", "2001", "20010229000000", "20010101240000", "+2001010100000", "2001-13-01")
  expect parse(text) is none
}

test "the digits of a timestamp read back as that timestamp" (timestamp: Timestamp) {
  expect parse(digits(timestamp)) == timestamp
}
