// Finds an IPv6 address among the labels, ports and prose that colons join to it.
part of extraction

const max_ipv6_bytes = 45  // That's with an IPv4 address for its last two groups.

// A label or a port may look like one of the address's groups. Taking the wrong groups would send
// most of a private address, so this prefers a reading that begins as real addresses do.
fn ipv6_in(written: Str) -> Indicator? {
  if not may_have_ipv6(written) { return none }

  word = without_last_colon(written)
  (label, after_label) = word.cut(':')
  last_part = label.split_in(punctuation).last() else label
  rest = after_label else word
  for start in [word, word[label.size - last_part.size..], rest, without_labels(word)] {
    for candidate in [start, without_port(start)] {
      if parse_ipv6(candidate) is some(address) and begins_as_real(address.value) { return address }
    }
  }

  parse_ipv6(word) else parse_ipv6(rest)
}

fn may_have_ipv6(text: Str) -> Bool { text.contains("::") or text.count(":") >= 6 }

// An address may end with two colons of its own.
fn without_last_colon(word: Str) -> Str {
  if word.ends_with("::") and not word.ends_with(":::") { return word }
  (word.strip_suffix(":") else return word).trim_chars(punctuation)
}

// Stops at what could be an address's first group, or an indicator of its own.
fn without_labels(word: Str) -> Str {
  var rest = word
  while rest.cut(':') is (label, some(after)) {
    is_group = label.size == 4 and label.parse_digits(16) is not none
    if is_group or label.is_empty() or label.has('.') { break }
    rest = after
  }

  rest
}

// Returns the addresses that a word may have, whatever is joined to either end, as in
// "nfd00::1-x".
fn joined_ipv6(word: Str) -> List<Indicator> {
  var found = List<Indicator>()
  for part in word.split_in(joiners).filter(part => may_have_ipv6(part)) {
    var rest = part
    while rest.cut(':') is (label, some(after)) {
      first_group = label.last_bytes(4)
      if leading_ipv6(rest[label.size - first_group.size..]) is some(written) {
        found += with_and_without_ports(written)
        if first_group == label { break }
      }

      rest = after
    }
  }

  found
}

// After a "::", there's no telling an address's last groups from a port or a count.
fn with_and_without_ports(written: Str) -> List<Indicator> {
  var found = List<Indicator>(), rest = written
  while parse_ipv6(rest) is some(address) {
    found.push(address)
    if without_port(rest) == rest { break }
    rest = without_port(rest)
  }

  found
}

// Returns the longest address that the text begins with, up to a colon or a dot.
fn leading_ipv6(text: Str) -> Str? {
  for end in reverse 0..=min(text.size, max_ipv6_bytes) {
    if text.get(end) is none | some(':' | '.') and parse_ipv6(text[..end]) is some(address) {
      return if begins_as_real(address.value) { text[..end] } else { none }
    }
  }

  none
}

// Without the test for a digit, code such as `add::face` would be an address.
fn parse_ipv6(text: Str) -> Indicator? {
  if text.has(':') and text.bytes.any(c => c.is_digit()) {
    indicators.parse_keeping_compatible(text)
  } else {
    none
  }
}

// 64:ff9b is the only prefix in use that has a short first group.
fn begins_as_real(address: Str) -> Bool {
  address.find(':') is none | some(0 | 4) or address.starts_with("64:ff9b:")
}
