// The internal lists, which answer at once and cost nothing.
import addr
import ./indicators { Indicator }
import ./verdicts { Opinion, Trust }

pub type KnownList {
  pub readonly name: Text,
  pub readonly says: Opinion,
  pub readonly trust: Trust,
  exact: Set<Indicator> = Set(),
  parent_domains: Set<Text> = Set(),
  networks: addr.Table<()> = addr.Table.new(),
}

pub data BadEntry { line_number: Int }

// Each line has an indicator, a network, or a pattern such as *.evil.test. A # begins a comment.
pub fn KnownList.parse(name: Str, says: Opinion, trust: Trust, text: Str) -> KnownList {
  var list = KnownList { name, says, trust }
  for index, line in text.lines() {
    entry = line.cut('#').0.trim()
    if not entry.is_empty() and not list.add(entry) { fail BadEntry { line_number: index + 1 } }
  }

  list
}

fn KnownList.add(edit self, entry: Str) -> Bool {
  if entry.strip_prefix("*.") is some(parent) {
    @parent_domains.add(indicators.ascii_name(indicators.fold(parent)) else return false)
  } else if entry.contains("/") {
    network = addr.parse_net(entry) else return false

    // As it's written it may also have :: and ::1, which wrap nothing.
    for spelling in [network, indicators.unwrap_network(network)] {
      _ = @networks.put(spelling, ())
    }
  } else {
    @exact.add(Indicator.parse(entry) else return false)
  }

  true
}

pub fn KnownList.has(self, indicator: Indicator) -> Bool {
  if @exact.has(indicator) { return true }
  if indicator.address() is some(address) { return @networks.longest_match(address) is not none }

  var name: Str = indicator.value
  while name.cut('.').1 is some(parent) {
    if @parent_domains.has(parent) { return true }
    name = parent
  }

  false
}
