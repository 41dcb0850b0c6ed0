// Punycode (RFC 3492), in which the labels of an international domain name are written as ASCII.

const base = 36
const max_delta = 0xffff_ffff  // The RFC counts in 32 bits.
const digits = "abcdefghijklmnopqrstuvwxyz0123456789"

// Returns the label as DNS spells it, so "bücher" becomes "xn--bcher-kva".
pub fn ascii_label(label: Str) -> Text {
  if label.is_ascii() { return label }

  codes = label.char_list().map(c => Int(c))
  var encoded = Text.from_chars(label.char_list().filter(c => Int(c) < 128))
  ascii_count = encoded.size
  if ascii_count > 0 { encoded.push('-') }

  var done = ascii_count, lowest = 128, delta = 0, bias = 72
  while codes.filter(code => code >= lowest).min() is some(next) {
    delta += (next - lowest) * (done + 1)
    for code in codes {
      if code < next { delta += 1 }
      if code == next {
        add_delta(edit encoded, delta, bias)
        bias = next_bias(delta, done + 1, is_first: done == ascii_count)
        delta = 0
        done += 1
      }
    }

    delta += 1
    lowest = next + 1
  }

  "xn--{encoded}"
}

fn add_delta(edit encoded: Text, delta: Int, bias: Int) {
  var rest = delta, position = base
  loop {
    threshold = threshold_at(position, bias)
    if rest < threshold { break }
    encoded.push_char(Char(digits[threshold + (rest - threshold) % (base - threshold)]))
    rest = (rest - threshold) / (base - threshold)
    position += base
  }

  encoded.push_char(Char(digits[rest]))
}

// Undoes `ascii_label`. Returns none for a label that isn't Punycode.
pub fn unicode_label(label: Str) -> Text? {
  encoded = try label.strip_prefix("xn--")
  (ascii, deltas) = match encoded.cut_last('-') {
    (before, some(after)) => (before, after)
    (_, none) => ("", encoded)
  }

  var chars = ascii.char_list(), code = 128, place = 0, bias = 72, at = 0
  while at < deltas.size {
    is_first = at == 0
    delta = try read_delta(deltas, edit at, bias)
    bias = next_bias(delta, chars.size + 1, is_first)
    code += (place + delta) / (chars.size + 1)
    place = (place + delta) % (chars.size + 1)
    chars.insert(place, try Char.of(try u32.of(code)))
    place += 1
  }

  Text.from_chars(chars)
}

fn read_delta(deltas: Str, edit at: Int, bias: Int) -> Int? {
  var delta = 0, weight = 1, position = base
  while delta <= max_delta {
    digit = try digits.find(try deltas.get(at))
    at += 1
    delta += digit * weight
    threshold = threshold_at(position, bias)
    if digit < threshold { return delta }
    weight *= base - threshold
    position += base
  }

  none
}

fn threshold_at(position: Int, bias: Int) -> Int { (position - bias).clamp(1, 26) }

// This is section 6.1 of the RFC, with its constants.
fn next_bias(delta: Int, done: Int, is_first: Bool) -> Int {
  var scaled = delta / if is_first { 700 } else { 2 }, bias = 0
  scaled += scaled / done
  while scaled > 455 {
    scaled /= base - 1
    bias += base
  }

  bias + base * scaled / (scaled + 38)
}

expect ascii_label("plain") == "plain"
expect ascii_label("bücher") == "xn--bcher-kva"
expect ascii_label("рф") == "xn--p1ai"

// These are samples from section 7.1 of the RFC.
expect ascii_label("他们为什么不说中文") == "xn--ihqwcrb4cv8a8dqg056pqjye"
expect ascii_label("почемужеонинеговорятпорусски") == "xn--b1abfaaepdrnnbgefbadotcwatmq2g4l"

expect unicode_label(each("plain", "xn--a_", "xn--bcher-kv", "xn--{"9".repeat(59)}")) is none

test "a label reads back" (label: Text) {
  if not label.is_ascii() { expect unicode_label(ascii_label(label)) == label }
}
