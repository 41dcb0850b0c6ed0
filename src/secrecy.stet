// What may never be sent outside: the internal domains and networks, and whatever a case has
// marked.
import addr
import json { Json }
import ./text/extraction
import ./indicators { Indicator }

// A name is a domain, an address, a hash or a single word, spelled as an indicator would be.
pub type Mark = name(Text) | network(addr.Net)

pub Mark is Json

// Returns the marks that cover what someone wrote. It has to be one network or one host, since of
// a list, a range or a pattern only a part would be marked, and nobody would notice.
pub fn parse_marks(text: Str) -> List<Mark>? {
  written = indicators.fold(text.trim().trim_prefix("*").trim_prefix("."))
  plain = extraction.plain_text(written)
  if indicators.parse_network(plain) is some(network) { return [:network(network)] }

  host = try extraction.sole_host(plain)
  if means_many_addresses(host) { return none }

  var marks: List<Mark> = extraction.extract(written).map(found => :name(found.value))
  if indicators.ascii_name(plain) is some(name) { marks.push_unique(:name(name)) }
  if marks.has(:name(host)) { marks } else { none }
}

// Returns the mark for the IPv4 address or network that this one wraps, or else the same mark.
pub fn Mark.unwrapped(self) -> Mark {
  match self {
    :name(name) => :name(indicators.parse_address(name)?.value else name)
    :network(network) => :network(indicators.unwrap_network(network))
  }
}

// Some ranges and patterns could pass for names, as "192.0.2.1-9" and "192.0.x.x" could.
fn means_many_addresses(host: Str) -> Bool {
  labels = host.split('.').list()
  labels.size >= 4
    and labels[..3].all(label => label.bytes.all(c => c.is_digit() or c == 'x'))
    and indicators.parse_address(host) is none
    and (indicators.parse_domain(host) is none or host.ends_with("xx"))
}

pub type Secrets {
  names: Set<List<u8>> = Set(),
  unicode_names: Set<List<u8>> = Set(),  // the international ones again, as people read them
  networks: Set<addr.Net> = Set(),
}

pub fn Secrets.of(marks: [Mark]) -> Secrets {
  claim every mark in marks { result.has(mark) }

  var secrets = Secrets {}
  for mark in marks { secrets.add(mark) }
  secrets
}

pub fn Secrets.add(edit self, mark: Mark) {
  claim @has(mark)
  claim every other: Mark { @has(other) == ((old self).has(other) or other == mark) }

  match mark {
    :name(name) => {
      @names.add(copy name.bytes)
      if indicators.unicode_name(name) is some(readable) {
        @unicode_names.add(readable.into_bytes())
      }
    }
    :network(network) => _ = @networks.add(network)
  }
}

pub spec fn Secrets.has(self, mark: Mark) -> Bool {
  match mark {
    :name(name) => @names.has(name.bytes)
    :network(network) => @networks.has(network)
  }
}

// A name is hidden wherever it stands between punctuation, because sending
// "db.corp.test.evil.test" gives away as much as sending "db.corp.test" does.
pub fn Secrets.hides(self, indicator: Indicator) -> Bool {
  claim every mark: Mark {
    if @has(mark) and covers(mark, indicator) { result }
  }

  claim if indicator.address() is some(address) and is_private(address) { result }

  @hides_host(indicator.value)
}

// A URL is private just when its host would be withheld.
pub proof fn hosts_are_judged_as_indicators(secrets: Secrets, indicator: Indicator) {
  claim secrets.hides_host(indicator.value) == secrets.hides(indicator)
}

// A URL's host is spelled as an indicator would be, but may be a name that isn't one.
pub fn Secrets.hides_host(self, host: Str) -> Bool {
  claim result
    == ((addr.parse(host) is some(address) and @hides_address(address))
      or names_part_of(@names, host.bytes)
      or @hides_in_unicode(host)
      or @hides_address_in(host))

  if addr.parse(host) is some(address) and @hides_address(address) { return true }

  has_name_in(@names, host.bytes) or @hides_in_unicode(host) or @hides_address_in(host)
}

// Punycode rearranges a whole label, so a name that's part of one can't be seen in it.
fn Secrets.hides_in_unicode(self, host: Str) -> Bool {
  readable = indicators.unicode_name(host) else return false
  has_name_in(@names, readable.bytes) or has_name_in(@unicode_names, readable.bytes)
}

// A single address is marked as a name.
fn Secrets.hides_address_in(self, name: Str) -> Bool {
  indicators.addresses_in(name)
    .any(address => @hides_address(address) or @names.has("{address}".bytes))
}

fn Secrets.hides_address(self, address: addr.Addr) -> Bool {
  claim result
    == (is_private(address.destination()) or any network in @networks { network.contains(address) })

  address.scope() is :private | :loopback | :link_local | :unspecified
    or @networks.any(network => network.contains(address))
}

// Returns whether a name's parent has a piece of one of its secrets, which `hides` wouldn't
// recognize: "merger.test" has most of "deal.merger.test". But "corp.test.evil.test" has its secret
// wholly in front, and its parent gives nothing away.
pub fn Secrets.is_cut_by(self, parent: Str, name: Str) -> Bool {
  // A name that's marked or under a mark is cut by any parent that's shorter than the mark.
  claim every secret: Text {
    if @has(:name(secret))
        and is_at_or_under(name.bytes, secret.bytes)
        and secret.size > parent.size + 1 {
      result
    }
  }

  if has_name_across(@names, name.bytes, dot: name.size - parent.size - 1) { return true }

  if indicators.unicode_name(name) is some(readable) {
    dot = readable.size - (indicators.unicode_name(parent)?.size else parent.size) - 1
    if has_name_across(@names, readable.bytes, dot)
        or has_name_across(@unicode_names, readable.bytes, dot) {
      return true
    }
  }

  first_word = parent.cut('.').0.cut_in(indicators.joiners).0
  first_word.parse_digits(10) is not none and @hides_address_in(name)
}

// This is the least that a mark has to hide: itself, what's under it, or what's in its network.
pub spec fn covers(mark: Mark, indicator: Indicator) -> Bool {
  match mark {
    :name(name) => is_at_or_under(indicator.value.bytes, name.bytes)
    :network(network) => indicator.address() is some(address) and network.contains(address)
  }
}

// So an indicator of a confidential case is hidden by the mark that it leaves.
pub proof fn a_mark_covers_its_own_name(indicator: Indicator) {
  claim covers(:name(indicator.value), indicator)
}

// These ranges are from the RFCs, and don't depend on the library that the code asks.
pub spec fn is_private(address: addr.Addr) -> Bool {
  match address {
    :v4(bits) => {
      (first, second) = (bits / 0x100_0000, bits / 0x1_0000 % 256)
      bits == 0
        or first is 10 | 127
        or (first == 172 and 16 <= second <= 31)
        or (first, second) is (192, 168) | (169, 254)
    }
    :v6(high, low) =>
      (high == 0 and low <= 1) or high / 0x1_0000_0000_0000 is 0xfc00..=0xfdff | 0xfe80..=0xfebf
  }
}

spec fn is_at_or_under(value: [u8], name: [u8]) -> Bool {
  start = value.size - name.size
  name.size > 0
    and start >= 0
    and value[start..] == name
    and (start == 0 or value[start - 1] == '.')
}

// Whether one of the names stands in the value, with punctuation or nothing on each side of it.
spec fn names_part_of(names: Set<List<u8>>, value: [u8]) -> Bool {
  any start in 0..value.size {
    (start == 0 or is_punctuation(value[start - 1])) and any end in start + 1..=value.size {
      (end == value.size or is_punctuation(value[end])) and names.has(value[start..end])
    }
  }
}

spec fn is_punctuation(byte: u8) -> Bool { byte is '.' | '-' | '_' | ':' }

fn has_name_in(names: Set<List<u8>>, value: [u8]) -> Bool {
  claim result == names_part_of(names, value)

  for start in 0..value.size {
    if not is_break(value, start - 1) { continue }
    for end in start + 1..=value.size {
      if is_break(value, end) and names.has(value[start..end]) { return true }
    }
  }

  false
}

fn has_name_across(names: Set<List<u8>>, value: [u8], dot: Int) -> Bool {
  claim result == any start in 0..dot {
    is_break(value, start - 1)
      and any end in dot + 1..=value.size { is_break(value, end) and names.has(value[start..end]) }
  }

  for start in 0..dot {
    if not is_break(value, start - 1) { continue }
    for end in dot + 1..=value.size {
      if is_break(value, end) and names.has(value[start..end]) { return true }
    }
  }

  false
}

// Returns whether a word can't go on through this offset, which may be just outside the value.
fn is_break(value: [u8], at: Int) -> Bool { value.get(at) is none | some('.' | '-' | '_' | ':') }
