// Finds what a confidential text has to mark. That's more than it looks up, since a later case may
// have the same name in another place or spelling. Where the text can be read in two ways, both
// count.
part of extraction

// A packet trace may write these for a port, as in "merger.test.https". None is a top-level domain.
const port_names = Set.of(
  "domain ftp http https imap imaps ldap ldaps ntp pop3 pop3s smtp ssh telnet".words()
    .map(name => copy name)
)

pub fn mentions(text: Str) -> List<Indicator> {
  var found = Set<Indicator>()
  for reading in Set.of([copy text, undo_codes(text, mail_codes(text))]) {
    found.extend(extract(reading))
    each_line(normalize(reading), joins_passwords: false, possible_lines, line => {
      found.extend(mentions_in_sentences(decode_keeping_stops(line.text)))
    })
  }

  with_one_spelling(found, _ => false)
}

// A backslash may begin a log's escape, or may only stand before a name, as in `CORP\nasa.test`.
fn possible_lines(column: Str) -> List<Text> {
  var lines: List<Text> = [column]
  if column.has('\\') {
    lines += Set.of(logged_lines(column, _ => false) + split_at_escapes(column, _ => false)).keys()
  }

  lines
}

// Each full stop may be a dot, or may end a sentence.
fn mentions_in_sentences(line: Str) -> List<Indicator> {
  if not line.contains(full_stop) { return mentions_in_line(line) }

  var found = Set.of(mentions_in_line(with_dots(line)) + mentions_in_line(line))
  for name in dotted_before_stops(line) { found.extend(mentions_in_line(name)) }
  found.keys()
}

fn mentions_in_line(line: Str) -> List<Indicator> {
  var found = List<Indicator>()
  for word in split_words(line) {
    if word.has(':') { found += indicators_in_word(word) + joined_ipv6(word) }
    for name in word.split(':') { found += mentions_in_name(name.trim_chars(punctuation)) }
  }

  found + mentions_in_other_scripts(line) + mentions_in_paths(line)
}

fn mentions_in_other_scripts(line: Str) -> List<Indicator> {
  if line.is_ascii() { return [] }
  names = split_words_by(line, c => is_name_char(c))
  names.filter(name => not name.is_ascii()).flat_map(name => mentions_in_name(name))
}

// Returns the names that end at one full stop and have others for dots, as in "merger。test。CEO".
fn dotted_before_stops(line: Str) -> List<Text> {
  words = split_words_by(line, c => c == '。' or is_word_char(c))
    + split_words_by(line, c => c == '。' or is_name_char(c))
  var names = List<Text>()
  for word in words {
    parts = word.trim_prefix(full_stop).split_text(full_stop)
    for count in 2..parts.size {
      name = parts[..count].join(".")
      if name.char_count() > indicators.max_domain_bytes { break }
      names.push(name)
    }
  }

  names
}

// What's joined to an indicator may be a port or prose, though the whole may be a name too.
fn mentions_in_name(name: Str) -> List<Indicator> {
  var found = indicators_in_name(name)
  (before, some(ending)) = name.cut_last('.') else return found

  // A run of numbers alone is likelier to be a version or an object's identifier.
  if name.bytes.any(c => c.is_letter()) { found += spelled_out_in(name) }

  first_word = ending.cut_in(joiners).0
  if first_word.get(0) is none | some('0'..='9') or port_names.has(first_word) {
    found += indicators_in_name(before).filter(indicator => indicator.kind is :domain)
  }

  found
}

fn spelled_out_in(name: Str) -> List<Indicator> {
  name.split_in(punctuation).filter_map(indicators.parse_hash)
    + indicators.addresses_in(name).filter_map(each => Indicator.parse("{each}"))
}

// A file may be named for an indicator, as "HASH.zip" and "merger.test.html" are.
fn mentions_in_paths(line: Str) -> List<Indicator> {
  var found = List<Indicator>()
  for location in line.split_text("://") {
    path = location.cut_in(host_ends_with_scheme).1 else continue
    for word in split_words_by(path, c => c == ':' or is_name_char(c)) {
      if word.cut_last('.') is (stem, some(ending)) and file_endings.has(ending) {
        found += indicators_in_word(stem)
      }

      for name in word.split(':') { found += spelled_out_in(name) }
    }
  }

  found
}
