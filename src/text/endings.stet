// Finds the address or the hash in front of a dotted ending, such as a port or ".zip". That's
// called the word's stem.
part of extraction

fn ipv4_before_port(text: Str) -> Indicator? {
  if text.count(".") == 4 { indicators.parse_address(try before_dotted_port(text)) } else { none }
}

fn ipv6_before_port(word: Str) -> Indicator? {
  ipv6_in(try before_dotted_port(word.trim_suffix(":")))
}

fn before_dotted_port(text: Str) -> Str? {
  (before, some(port)) = text.cut_last('.') else return none
  if is_port_in_range(port) { before } else { none }
}

// This leaves out the endings that are known to be a file's, since those are no part of a name.
fn hash_before_ending(name: Str) -> Indicator? {
  (stem, some(ending)) = name.cut('.') else return none
  hash = try indicators.parse_hash(stem.split_in(joiners).last() else stem)
  is_one = not ending.has('.') and not file_endings.has(ending.cut_in(joiners).0)
  if is_one or ending.cut_in(joiners).0 == "tar.gz" { hash } else { none }
}

// A quick test, which spares most lines a search for their stems.
fn may_have_stem(line: Str, found: [Indicator]) -> Bool {
  found.any(indicator => indicator.kind is not :domain)
    and line.has('.')
    and (line.count(".") >= 4 or line.count(":") >= 2 or found.any(each => each.kind is :hash))
}

fn stems(word: Str) -> List<Indicator> {
  var found = List<Indicator>()
  if ipv6_before_port(word) is some(address) { found.push(address) }
  for written in word.split(':') {
    name = written.trim_chars(punctuation)
    if hash_before_ending(name) is some(hash) { found.push(hash) }
    if name.count(".") >= 4 { found += name.split_in(joiners).filter_map(ipv4_before_port) }
  }

  found
}

// A full stop is read as a dot within a name, but what follows it may be the next sentence, and not
// an ending. Returns the stems that the line has only if it's taken for one.
fn stems_at_full_stops(line: Str) -> Set<Indicator> {
  var cut = Set<Indicator>(), others = Set<Indicator>()
  if not line.contains(full_stop) { return cut }

  unbroken = Set.of(words_in(line))
  for word in words_in(with_dots(line)) {
    doubtful = if unbroken.has(word) { Set<Indicator>() } else { Set.of(stems(word)) }
    others.extend(in_word(word).filter(indicator => not doubtful.has(indicator)))
    cut.add_all(doubtful)
  }

  cut.difference(others)
}
