// Punycode (RFC 3492), in which the labels of an international domain name are written as ASCII.

const base = 36
const digits = "abcdefghijklmnopqrstuvwxyz0123456789"

// Returns the label as DNS spells it, so "bücher" becomes "xn--bcher-kva".
pub fn ascii_label(label: Str) -> Text {
  if label.is_ascii() { return label }

  codes = label.char_list().map(c => Int(c))
  var encoded = Text.from_chars(label.char_list().filter(c => Int(c) < 128))
  ascii_count = encoded.size
  if ascii_count > 0 { encoded.push('-') }

  var done = ascii_count, lowest = 128, delta = 0, bias = 72
  while codes.filter(code => code >= lowest).min() is some(next) {
    delta += (next - lowest) * (done + 1)
    for code in codes {
      if code < next { delta += 1 }
      if code == next {
        add_delta(edit encoded, delta, bias)
        bias = next_bias(delta, done + 1, is_first: done == ascii_count)
        delta = 0
        done += 1
      }
    }

    delta += 1
    lowest = next + 1
  }

  "xn--{encoded}"
}

fn add_delta(edit encoded: Text, delta: Int, bias: Int) {
  var rest = delta, position = base
  loop {
    threshold = (position - bias).clamp(1, 26)
    if rest < threshold { break }
    encoded.push_char(Char(digits[threshold + (rest - threshold) % (base - threshold)]))
    rest = (rest - threshold) / (base - threshold)
    position += base
  }

  encoded.push_char(Char(digits[rest]))
}

// This is section 6.1 of the RFC, with its constants.
fn next_bias(delta: Int, done: Int, is_first: Bool) -> Int {
  var scaled = delta / if is_first { 700 } else { 2 }, bias = 0
  scaled += scaled / done
  while scaled > 455 {
    scaled /= base - 1
    bias += base
  }

  bias + base * scaled / (scaled + 38)
}

expect ascii_label("plain") == "plain"
expect ascii_label("bücher") == "xn--bcher-kva"
expect ascii_label("рф") == "xn--p1ai"

// These are samples from section 7.1 of the RFC.
expect ascii_label("他们为什么不说中文") == "xn--ihqwcrb4cv8a8dqg056pqjye"
expect ascii_label("почемужеонинеговорятпорусски") == "xn--b1abfaaepdrnnbgefbadotcwatmq2g4l"
