// Finds what a confidential text has to mark. That's more than it looks up, since a later case may
// have the same name in another place or spelling. Where the text can be read in two ways, both
// count.
part of extraction

pub fn mentions(text: Str) -> List<Indicator> {
  var found = Set<Indicator>()
  for reading in Set.of([copy text, undo_codes(text, mail_codes(text))]) {
    found.extend(extract(reading))
    for line in plain_lines(reading) {
      found.extend(in_words(line) + in_any_script(line) + within_file_names(line))
    }

    // These are read as dots, but they also end sentences.
    sentences = unicode.split_where(reading, c => c is '。' | '｡' | '．')
    if sentences.size > 1 {
      for line in plain_lines(sentences.join(" ")) { found.extend(in_any_script(line)) }
    }
  }

  in_one_spelling(found, _ => false)
}

// A backslash may begin a log's escape, or may only stand before a name, as in `CORP\nasa.test`.
fn plain_lines(text: Str) -> List<Text> {
  var lines = List<Text>()
  for stretch in unicode.split_where(unwrap(text), c => ends_url(c)) {
    for phrase in stretch.split_in(dividers) {
      lines.push(unescape(phrase))
      if phrase.has('\\') {
        lines += logged_lines(phrase, _ => false).map(line => unescape(line))
      }
    }
  }

  lines
}

fn in_any_script(line: Str) -> List<Indicator> {
  if line.is_ascii() { return [] }
  names = split_words(line, c => is_in_any_name(c))
  names.filter(name => not name.is_ascii()).flat_map(name => in_name(name))
}

// A file may be named for an indicator, as "HASH.zip" and "merger.test.html" are.
fn within_file_names(line: Str) -> List<Indicator> {
  var found = List<Indicator>()
  for location in line.split_text("://") {
    path = location.cut_in(host_ends_with_scheme).1 else continue
    for word in split_words(path, c => c == ':' or is_in_any_name(c)) {
      if word.cut_last('.') is (stem, some(ending)) and file_endings.has(ending) {
        found += in_word(stem)
      }

      for name in word.split(':') {
        found += name.split_in(punctuation).filter_map(indicators.parse_hash)
        found += indicators.addresses_in(name).filter_map(each => Indicator.parse("{each}"))
      }
    }
  }

  found
}
