// The things that are looked up. Each has one spelling, so that no rule can be dodged by another.
import addr
import codec
import json { Json }
import unicode
import ./punycode

pub const max_domain_bytes = 253  // These two limits are DNS's.
pub const max_label_bytes = 63

const label_bytes = ascii_set_where(c => c is 'a'..='z' | '0'..='9' | '-' | '_')
pub const joiners = ascii_set("-_")
pub const full_stop = "。"

// A country's names may be registered under these, as in example.co.uk.
const second_levels: List<Text> = ["ac", "co", "com", "edu", "gov", "net", "org"]

pub type Kind = address | domain | hash

pub Kind is Json

pub type Indicator { pub readonly kind: Kind, pub readonly value: Text }
  claim not @value.is_empty()

// A saved indicator is read back as it was spelled. Parsing it again could unwrap an address that
// only that spelling keeps inside.
pub Indicator is Json

// Reads text that is one indicator and nothing else.
pub fn Indicator.parse(text: Str) -> Indicator? {
  word = fold(text.trim())
  parse_address(word) else parse_hash(word) else parse_domain(word)
}

pub fn Indicator.address(self) -> addr.Addr? {
  if @kind is :address { addr.parse(@value) } else { none }
}

// Returns a guess at the domain that a longer name's owner registered.
pub fn Indicator.parent(self) -> Indicator? {
  if @kind is not :domain { return none }

  labels = @value.split('.').list()
  [.., second, last] = labels else return none
  kept = if last.size == 2 and second_levels.has(second) { 3 } else { 2 }
  if labels.size <= kept { return none }

  Indicator { kind: :domain, value: labels.last_items(kept).join(".") }
}

// Removes the differences that a resolver ignores: case, compatibility forms such as full-width
// letters, and invisible characters. The functions below take text that has been through this.
pub fn fold(text: Str) -> Text { with_dots(fold_keeping_stops(text)) }

// The same, but leaves a full stop for `with_dots`, since in prose it may end a sentence.
pub fn fold_keeping_stops(text: Str) -> Text {
  if text.is_ascii() { return text.lower_ascii() }

  visible = text.char_list().filter(c => not unicode.is_default_ignorable(c))
  with_stops = Text.from_chars(visible).replace("．", full_stop)
  unicode.nfc(unicode.lower_simple(unicode.nfkc(with_stops))).replace("\u{2010}", "-")
}

pub fn with_dots(take text: Text) -> Text {
  if text.contains(full_stop) { text.replace(full_stop, ".") } else { text }
}

// An IPv6 address that wraps an IPv4 one is taken as that address.
pub fn parse_address(word: Str) -> Indicator? { (try parse_keeping_compatible(word)).unwrapped() }

// The same, but leaves an IPv4-compatible address such as ::c000:201 for `unwrapped`. A mark such
// as ::/8 hides that spelling and not the IPv4 one.
pub fn parse_keeping_compatible(word: Str) -> Indicator? {
  Indicator { kind: :address, value: "{(try read_address(word)).destination()}" }
}

pub fn Indicator.unwrapped(self) -> Indicator {
  if @value.starts_with("::") and @address() is some(address) {
    Indicator { kind: :address, value: "{unwrap_address(address)}" }
  } else {
    self
  }
}

// The library knows every wrapping but the compatible one, which is ::/96 without :: and ::1.
fn unwrap_address(address: addr.Addr) -> addr.Addr {
  if address is :v6(0, low) and low > 1 and u32.of(low) is some(bits) { return :v4(bits) }
  address.destination()
}

// Reads an address and a prefix length or a netmask, and clears any bits after the prefix.
pub fn parse_network(word: Str) -> addr.Net? {
  (start, some(extent)) = word.cut('/') else return none
  address = try read_address(start)
  network = match extent.parse_digits(10) {
    some(bits) => try addr.Net.new(address, bits)
    none => try addr.Net.from_mask(address, try read_address(extent))
  }

  unwrap_network(network)
}

// Returns the IPv4 network whose addresses this one wraps, since those are what's looked up. Any
// other is left as it is. So is a translator's whole prefix, which would stand for every address.
pub fn unwrap_network(network: addr.Net) -> addr.Net {
  first = if network.first is :v6(0, 0) { addr.Addr.v4(0) } else { unwrap_address(network.first) }
  last = unwrap_address(network.last())
  if first is :v6(_, _) { return network }

  for bits in reverse 1..=32 {
    if addr.Net.new(first, bits) is some(wrapped) and wrapped.contains(last) { return wrapped }
  }

  network
}

fn read_address(word: Str) -> addr.Addr? { addr.parse(word) else parse_padded_ipv4(word) }

// Some logs line up their columns, as in 010.000.002.015.
fn parse_padded_ipv4(word: Str) -> addr.Addr? {
  var octets = List<u8>()
  for part in word.split('.') {
    if part.size > 3 { return none }
    octets.push(try u8.of(try part.parse_digits(10)))
  }

  if octets.size == 4 { addr.from_bytes(octets) } else { none }
}

// The sizes are those of MD5, SHA-1, SHA-256 and SHA-512.
pub fn parse_hash(word: Str) -> Indicator? {
  is_hash = word.size is 32 | 40 | 64 | 128 and word.bytes.all(c => c.to_digit(16) is not none)
  if is_hash { Indicator { kind: :hash, value: word } } else { none }
}

pub fn parse_domain(word: Str) -> Indicator? {
  name = try ascii_name(word)
  (_, some(ending)) = name.cut_last('.') else return none
  is_top_level =
    ending.starts_with("xn--") or (ending.size >= 2 and ending.bytes.all(c => c.is_letter()))
  if is_top_level { Indicator { kind: :domain, value: name } } else { none }
}

// Returns a name of one or more labels as DNS spells it, or none if DNS couldn't hold it.
pub fn ascii_name(word: Str) -> Text? {
  if word.char_count() > max_domain_bytes + 1 { return none }

  labels = word.trim_suffix(".").split('.').map(label => punycode.ascii_label(label))
  name = labels.join(".")
  if name.size <= max_domain_bytes and labels.all(label => is_label(label)) { name } else { none }
}

// Returns a name as people read it, or none if DNS spells it the same way.
pub fn unicode_name(name: Str) -> Text? {
  if not name.contains("xn--") { return none }
  name.split('.').map(label => punycode.unicode_label(label) else copy label).join(".")
}

fn is_label(label: Str) -> Bool {
  1 <= label.size <= max_label_bytes and label.bytes.all(c => label_bytes.has(c))
}

pub fn is_letter_or_mark(c: Char) -> Bool {
  unicode.is_letter(c) or unicode.category(c) is :nonspacing_mark | :spacing_mark
}

// Returns the addresses that a longer name spells out, as "192.0.2.1.https" in a packet trace,
// "1.2.0.192.in-addr.arpa" in a DNS log and "ip-192-0-2-1.test" in a cloud do.
pub fn addresses_in(name: Str) -> List<addr.Addr> {
  if name.strip_suffix(".in-addr.arpa") is some(octets) {
    return dotted_addresses(octets.split('.').list().reversed().join("."))
  }

  if name.strip_suffix(".ip6.arpa") is some(digits) {
    bytes = codec.from_hex(digits.split('.').list().reversed().join("")) else []
    if addr.from_bytes(bytes) is some(address) {
      return [address.destination(), unwrap_address(address)]
    }
  }

  // A port may have been taken for one of the address's groups, as in "::c000:201:443".
  if name.strip_prefix("::") is some(rest) and rest.split(':').list() is [high, low, ..] {
    if addr.parse("::{high}:{low}") is some(address) { return [unwrap_address(address)] }
  }

  dotted_addresses(name) + joined_addresses(name)
}

// A longer run of numbers is likelier to be a date and a time, as in "2024-10-01-12-30".
fn joined_addresses(name: Str) -> List<addr.Addr> {
  if name.find_in(joiners) is none { return [] }

  var found = List<addr.Addr>()
  for label in name.split('.') {
    words = label.split_in(joiners)
    for numbers in words.split_where(word => word.parse_digits(10) is none) {
      if parse_padded_ipv4(numbers.join(".")) is some(address) { found.push(address) }
    }
  }

  found
}

fn dotted_addresses(name: Str) -> List<addr.Addr> {
  if name.count(".") < 3 { return [] }

  var found = List<addr.Addr>()
  for part in name.split_in(joiners) {
    labels = part.split('.').list()
    for end in 4..=labels.size {
      if not labels[end - 4..end].all(label => label.parse_digits(10) is not none) { continue }
      if parse_padded_ipv4(labels[end - 4..end].join(".")) is some(address) { found.push(address) }
    }
  }

  found
}
