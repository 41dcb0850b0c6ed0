// Finds the address or the hash in front of a dotted ending, such as a port or ".zip". That's
// called the word's stem.
part of extraction

fn ipv4_before_port(text: Str) -> Indicator? {
  if text.count(".") == 4 { indicators.parse_address(try before_dotted_port(text)) } else { none }
}

fn ipv6_before_port(word: Str) -> Indicator? {
  ipv6_in(try before_dotted_port(word.trim_suffix(":")))
}

fn before_dotted_port(text: Str) -> Str? {
  (before, some(port)) = text.cut_last('.') else return none
  if is_valid_port(port) { before } else { none }
}

// This leaves out the endings that are known to be a file's, since those are no part of a name.
fn hash_before_ending(name: Str) -> Indicator? {
  (stem, some(ending)) = name.cut('.') else return none
  hash = try indicators.parse_hash(stem.split_in(joiners).last() else stem)
  is_one = not ending.has('.') and not file_endings.has(ending.cut_in(joiners).0)
  if is_one or ending.cut_in(joiners).0 == "tar.gz" { hash } else { none }
}

fn stems(word: Str) -> List<Indicator> {
  var found = List<Indicator>()
  if ipv6_before_port(word) is some(address) { found.push(address) }
  for written in word.split(':') {
    name = written.trim_chars(punctuation)
    if hash_before_ending(name) is some(hash) { found.push(hash) }
    if name.count(".") >= 4 { found += name.split_in(joiners).filter_map(ipv4_before_port) }
  }

  found
}
