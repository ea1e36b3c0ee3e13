test "a long run of bytes is read a block at a time, inside base64 too" {
  var expected = List.filled_by(1_000_000, at => u8(at % 251)), lazy = LazyBytes()
  lazy.prepend_plain(expected)
  for _ in 0..each(0..3) {
    lazy = base64(lazy)
    expected = codec.base64(expected).into_bytes()
  }

  var all = List<u8>()
  while not lazy.is_empty() {
    var output = List<u8>()
    lazy.read_into(edit output, 1)
    expect output.size <= 2 * max_plain_size
    all.append(output)
  }

  expect all == expected
}
