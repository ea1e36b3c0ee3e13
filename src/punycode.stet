// Writes one label of a host name in ASCII, as RFC 3492 describes. Crawlers record hosts that way,
// and pages often don't.

const digits = "abcdefghijklmnopqrstuvwxyz0123456789"

// Returns none for a label that's too long for DNS.
pub fn label_to_ascii(label: Str) -> Text? {
  if label.is_ascii() { return label }
  codes = label.char_list().map(char => Int(char))
  if codes.size > 63 { return none }

  var text = label.bytes.filter(byte => byte < 128).utf8_lossy()
  ascii_count = text.size
  if ascii_count > 0 { text.push('-') }

  var previous = 128, delta = 0, bias = 72, done = ascii_count
  while codes.filter(code => code >= previous).min() is some(next) {
    delta += (next - previous) * (done + 1)
    for code in codes {
      if code < next { delta += 1 }
      if code == next {
        add_number(edit text, delta, bias)
        bias = next_bias(delta, done + 1, done == ascii_count)
        delta = 0
        done += 1
      }
    }

    delta += 1
    previous = next + 1
  }

  "xn--" + text
}

// A digit that's below its threshold is the number's last.
fn add_number(edit text: Text, number: Int, bias: Int) {
  var left = number, position = 36
  loop {
    threshold = (position - bias).clamp(1, 26)
    if left < threshold { return text.push(digits[left]) }
    text.push(digits[threshold + (left - threshold) % (36 - threshold)])
    left = (left - threshold) / (36 - threshold)
    position += 36
  }
}

fn next_bias(delta: Int, count: Int, is_first: Bool) -> Int {
  var scaled = delta / if is_first { 700 } else { 2 }, bias = 0
  scaled += scaled / count
  while scaled > 455 {
    scaled /= 35
    bias += 36
  }

  bias + 36 * scaled / (scaled + 38)
}

expect label_to_ascii("münchen") == "xn--mnchen-3ya"
expect label_to_ascii("他们为什么不说中文") == "xn--ihqwcrb4cv8a8dqg056pqjye"
expect label_to_ascii("3年B組金八先生") == "xn--3B-ww4c5e180e575a65lsy2b"
expect label_to_ascii("é".repeat(64)) is none
