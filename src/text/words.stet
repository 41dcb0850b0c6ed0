// Divides text into words, and finds the indicators in each. A word may have colons in it, and what
// stands between them is called a name.
part of extraction

const punctuation = ascii_set(".-_")

// These end the names of files, and none is a top-level domain.
const file_endings = Set.of(
  """
    asp aspx bak bat bin cfg cmd conf csv dat db dll dmg doc docm docx elf eml evtx exe gif gz hta
    htm html img ini iso jar jpeg jpg js json jsp lnk log msg msi pcap pdf php png ppt pptx rar rtf
    scr sql svg sys tar tgz tmp txt vbs xls xlsm xlsx xml yaml yml
    """.words()
    .map(ending => copy ending)
)

fn words_in(text: Str) -> List<Str> { split_words(text, c => is_in_word(c)) }

fn split_words(text: Str, belongs: fn(Char) -> Bool) -> List<Str> {
  var words = List<Str>()
  for run in unicode.split_where(text, c => not belongs(c)) {
    var rest = run
    while not rest.is_empty() {
      (word, after) = rest.cut_text("..")
      words.push(word.trim_chars(punctuation))
      rest = after else ""
    }
  }

  words
}

// A letter of a script with no case ends a word, because Chinese, Thai and others put no spaces
// around a name. The combining accents are those of Latin, Greek and Cyrillic.
fn is_in_word(c: Char) -> Bool {
  c is '0'..='9' | '.' | '-' | '_' | ':' | '\u{300}'..='\u{36f}' or unicode.is_lower(c)
}

// Whether a name in some script may have this character.
fn is_in_any_name(c: Char) -> Bool {
  c is 'a'..='z' | '0'..='9' | '.' | '-' | '_'
    or indicators.is_letter_or_mark(c)
    or unicode.category(c) is :decimal_number | :letter_number | :other_number | :enclosing_mark
}

// Here a word may have wildcards, and labels in a script with no case. It still ends where a letter
// of such a script touches one of another, since that's prose.
fn whole_words(line: Str) -> List<Str> {
  var words = List<Str>(), start = 0, previous = ' '
  for (at, c) in unicode.char_indices(line) {
    if c == ':' or not (is_in_word(c) or is_caseless(c) or c == '*') {
      words.push(line[start..at])
      start = at + c.utf8_size()
    } else if c != '.' and previous != '.' and is_caseless(c) != is_caseless(previous) {
      words.push(line[start..at])
      start = at
    }

    previous = c
  }

  words.push(line[start..])
  words
    .flat_map(run => run.split_text(".."))
    .map(word => word.trim_chars(punctuation))
    .filter(word => word.has('.'))
}

fn is_caseless(c: Char) -> Bool { not is_in_word(c) and indicators.is_letter_or_mark(c) }

fn in_words(text: Str) -> List<Indicator> { words_in(text).flat_map(word => in_word(word)) }

// A colon may be part of an IPv6 address, or may come after a label or before a port.
fn in_word(word: Str) -> List<Indicator> {
  if not word.has(':') { return in_name(word) }
  if ipv6_in(word) is some(address) { return [address] }
  if ipv6_before_port(word) is some(address) {
    return in_names(word.trim_suffix(":").cut_last(':').0) + [address]
  }

  in_names(word)
}

fn in_names(word: Str) -> List<Indicator> {
  word.split(':').list().flat_map(name => in_name(name.trim_chars(punctuation)))
}

fn in_name(name: Str) -> List<Indicator> {
  found = in_whole_name(name)
  if hash_before_ending(name) is some(hash) { [hash] + found } else { found }
}

fn in_whole_name(name: Str) -> List<Indicator> {
  (stem, some(ending)) = name.cut_last('.') else return addresses_and_hashes(name)

  // Prose may run on after a name, as in "evil.test-related".
  ending_size = if ending.starts_with("xn--") {
    ending.size
  } else {
    ending.find_in(joiners) else ending.size
  }

  if file_endings.has(ending[..ending_size]) { return addresses_and_hashes(stem) }
  if indicators.parse_domain(name[..stem.size + 1 + ending_size]) is some(domain) {
    return [domain]
  }

  addresses_and_hashes(name)
}

// These may be joined to other things, as in "192.0.2.1-192.0.2.9" or "md5_HASH".
fn addresses_and_hashes(name: Str) -> List<Indicator> {
  name.split_in(joiners).filter_map(part => {
    indicators.parse_address(part) else ipv4_before_port(part) else indicators.parse_hash(part)
  })
}
