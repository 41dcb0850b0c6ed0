// A word by itself may look like an indicator, though its line shows it to be a *fragment* of
// something else. A secret's fragment wouldn't be recognized, and so would be sent.
part of extraction

// No top-level domain in a script with no case is longer.
const max_ending_letters = 11

// `sentences` is the same line, before its full stops were read as dots. Each search for fragments
// comes after a quick test, which most lines fail.
fn without_fragments(
  take found: List<Indicator>,
  line: Str,
  sentences: Str,
  is_withheld: fn(Str) -> Bool,
) -> List<Indicator> {
  if found.is_empty() { return found }

  var fragments = Set<Indicator>()
  has_stem = may_have_stem(line, found)
  if has_stem or found.any(indicator => indicator.kind is :domain) {
    fragments.add_all(fragments_of_withheld_names(line, has_stem, is_withheld))
  }

  if may_have_ipv6(line) {
    fragments.add_all(fragments_of_withheld_ipv6(line, is_withheld))
  }

  if has_stem { fragments.add_all(fragments_at_full_stops(sentences)) }

  found.retain(indicator => not fragments.has(indicator))
  found
}

// A quick test, which spares most lines a search for their stems.
fn may_have_stem(line: Str, found: [Indicator]) -> Bool {
  found.any(indicator => indicator.kind is not :domain)
    and line.has('.')
    and (line.count(".") >= 4 or line.count(":") >= 2 or found.any(each => each.kind is :hash))
}

// What looks like prose after a name may be the rest of it, as in "db.acme-corp" or "db.corp.中国",
// and so may what follows a wildcard. Returns the domains that would be sent because a withheld
// name was cut in that way, and the stems of withheld names.
fn fragments_of_withheld_names(
  line: Str,
  has_stem: Bool,
  is_withheld: fn(Str) -> Bool,
) -> Set<Indicator> {
  var fragments = Set<Indicator>()
  starred = escapes.with_wildcards(line)
  is_plain_line = starred.is_ascii() and starred.find_in(joiners) is none and not starred.has('*')
  if is_plain_line and not has_stem { return fragments }

  for word in uncut_names(starred) {
    var is_in_withheld = false
    for piece in reverse word.split('*').map(piece => piece.trim_chars(punctuation)) {
      is_plain = piece.is_ascii() and piece.cut_last('.').1?.find_in(joiners) is none
      cut = if has_stem { split_words(piece).flat_map(part => stems(part)) } else { [] }
      if is_plain and cut.is_empty() and not word.has('*') { continue }

      is_in_withheld = is_in_withheld
        or (indicators.parse_address(piece) is none and begins_with_withheld(piece, is_withheld))
      if is_in_withheld {
        parts = indicators_in_text(piece).filter(part => part.kind is :domain) + cut
        fragments.extend(parts.filter(part => not is_withheld(part.value)))
      }
    }
  }

  fragments
}

// A script with no case has no spaces either, so prose may begin after any letter of an ending.
fn begins_with_withheld(written: Str, is_withheld: fn(Str) -> Bool) -> Bool {
  // Most hashes are too long for a label, but may still stand in front of a withheld name.
  (first, after_first) = written.cut('.')
  is_too_long = first.size > indicators.max_label_bytes and first.is_ascii()
  word = if is_too_long { after_first else written } else { written }
  if indicators.ascii_name(word) is some(name) and is_withheld(name) { return true }

  (_, rest) = unicode.split_prefix_where(word, c => c == '.' or is_caseless(c))
  var letters = 0
  for (at, c) in unicode.char_indices(rest) {
    letters = if is_caseless(c) { letters + 1 } else { 0 }
    if letters == 0 or letters > max_ending_letters { continue }

    name = indicators.ascii_name(rest[..at + c.utf8_size()]) else return false
    if is_withheld(name) { return true }
  }

  false
}

// Returns the addresses that would be sent because a withheld one's first group was taken for a
// label, as in "nfd12:3456::1".
fn fragments_of_withheld_ipv6(line: Str, is_withheld: fn(Str) -> Bool) -> Set<Indicator> {
  var fragments = Set<Indicator>()
  for word in split_words(line) {
    if not may_have_ipv6(word) or parse_ipv6(word) is not none { continue }

    taken = ipv6_in(word) else ipv6_before_port(word) else continue
    is_piece = joined_ipv6(word).any(other => other != taken and is_withheld(other.value))
    if is_piece and not is_withheld(taken.value) { fragments.add(taken) }
  }

  fragments
}

// A full stop is read as a dot within a name, but what follows it may be the next sentence, and not
// an ending. Returns the stems that the line has only if it's taken for one.
fn fragments_at_full_stops(line: Str) -> Set<Indicator> {
  var cut = Set<Indicator>(), others = Set<Indicator>()
  if not line.contains(full_stop) { return cut }

  unbroken = Set.of(split_words(line))
  for word in split_words(with_dots(line)) {
    doubtful = if unbroken.has(word) { Set<Indicator>() } else { Set.of(stems(word)) }
    others.extend(indicators_in_word(word).filter(indicator => not doubtful.has(indicator)))
    cut.add_all(doubtful)
  }

  cut.difference(others)
}
