// Divides text into words, and finds the indicators in each. A word may have colons in it, and what
// stands between them is called a name.
part of extraction

const punctuation = ascii_set(".-_")

// These end the names of files, and none is a top-level domain.
const file_endings = Set.of(
  """
    asp aspx bak bat bin cfg cmd conf csv dat db dll dmg doc docm docx elf eml evtx exe gif gz hta
    htm html img ini iso jar jpeg jpg js json jsp lnk log msg msi pcap pdf php png ppt pptx rar rtf
    scr sql svg sys tar tgz tmp txt vbs xls xlsm xlsx xml yaml yml
    """.words()
    .map(ending => copy ending)
)

// ## Dividing text into words

fn split_words(text: Str) -> List<Str> { split_words_by(text, c => is_word_char(c)) }

fn split_words_by(text: Str, belongs: fn(Char) -> Bool) -> List<Str> {
  var words = List<Str>()
  for run in unicode.split_where(text, c => not belongs(c)) {
    var rest = run
    while not rest.is_empty() {
      (word, after) = rest.cut_text("..")
      words.push(word.trim_chars(punctuation))
      rest = after else ""
    }
  }

  words
}

// A letter of a script with no case ends a word, because Chinese, Thai and others put no spaces
// around a name. The combining accents are those of Latin, Greek and Cyrillic.
fn is_word_char(c: Char) -> Bool {
  c is '0'..='9' | '.' | '-' | '_' | ':' | '\u{300}'..='\u{36f}' or unicode.is_lower(c)
}

// Whether a name in some script may have this character.
fn is_name_char(c: Char) -> Bool {
  c is 'a'..='z' | '0'..='9' | '.' | '-' | '_'
    or indicators.is_letter_or_mark(c)
    or unicode.category(c) is :decimal_number | :letter_number | :other_number | :enclosing_mark
}

// Returns the dotted names, uncut by any wildcards or labels in a script with no case. A name still
// ends where a letter of such a script touches one of another, since that's prose.
fn uncut_names(line: Str) -> List<Str> {
  var words = List<Str>(), start = 0, previous = ' '
  for (at, c) in unicode.char_indices(line) {
    if c == ':' or not (is_word_char(c) or is_caseless(c) or c == '*') {
      words.push(line[start..at])
      start = at + c.utf8_size()
    } else if c != '.' and previous != '.' and is_caseless(c) != is_caseless(previous) {
      words.push(line[start..at])
      start = at
    }

    previous = c
  }

  words.push(line[start..])
  words
    .flat_map(run => run.split_text(".."))
    .map(word => word.trim_chars(punctuation))
    .filter(word => word.has('.'))
}

fn is_caseless(c: Char) -> Bool { not is_word_char(c) and indicators.is_letter_or_mark(c) }

// ## From a text down to a name

// This knows nothing of URLs, so the caller has to leave out any user or path.
fn indicators_in_text(text: Str) -> List<Indicator> {
  split_words(text).flat_map(word => indicators_in_word(word))
}

// A colon may be part of an IPv6 address, or may come after a label or before a port.
fn indicators_in_word(word: Str) -> List<Indicator> {
  if not word.has(':') { return indicators_in_name(word) }
  if ipv6_in(word) is some(address) { return [address] }
  if ipv6_before_port(word) is some(address) {
    return indicators_between_colons(word.trim_suffix(":").cut_last(':').0) + [address]
  }

  indicators_between_colons(word)
}

fn indicators_between_colons(word: Str) -> List<Indicator> {
  word.split(':').list().flat_map(name => indicators_in_name(name.trim_chars(punctuation)))
}

fn indicators_in_name(name: Str) -> List<Indicator> {
  found = domain_or_parts(name)
  if hash_before_ending(name) is some(hash) { [hash] + found } else { found }
}

// Returns the domain that a name is, or else the addresses and hashes that it's made of.
fn domain_or_parts(name: Str) -> List<Indicator> {
  (stem, some(ending)) = name.cut_last('.') else return addresses_and_hashes(name)

  // Prose may run on after a name, as in "evil.test-related".
  ending_size = if ending.starts_with("xn--") {
    ending.size
  } else {
    ending.find_in(joiners) else ending.size
  }

  if file_endings.has(ending[..ending_size]) { return addresses_and_hashes(stem) }
  if indicators.parse_domain(name[..stem.size + 1 + ending_size]) is some(domain) {
    return [domain]
  }

  addresses_and_hashes(name)
}

// These may be joined to other things, as in "192.0.2.1-192.0.2.9" or "md5_HASH".
fn addresses_and_hashes(name: Str) -> List<Indicator> {
  name.split_in(joiners).filter_map(part => {
    indicators.parse_address(part) else ipv4_before_port(part) else indicators.parse_hash(part)
  })
}
