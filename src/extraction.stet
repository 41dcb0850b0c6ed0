// Finds the indicators in a case's text. A name has to be found whole, because a fragment of a
// confidential one wouldn't be recognized, and would be sent outside.
import unicode
import ./indicators { Indicator }

// The ways in which analysts and logs disguise a name, so that nobody follows it by mistake.
const disguises: List<(Text, Text)> = [
  ("[dot]", "[.]"),
  ("(dot)", "[.]"),
  ("(.)", "[.]"),
  (`{.}`, "[.]"),
  (" [.] ", "."),
  ("[.]", "."),
  (`\.`, "."),
  ("[:]", ":"),
  ("[://]", "://"),
  (`\/`, "/"),
  ("[at]", "@"),
  ("[@]", "@"),
]

// These end the names of files, and none is a top-level domain.
const file_endings = Set.of(
  """
    asp aspx bak bat bin cfg cmd conf csv dat db dll dmg doc docm docx elf eml evtx exe gif gz hta
    htm html img ini iso jar jpeg jpg js json jsp lnk log msg msi pcap pdf php png ppt pptx rar rtf
    scr sql svg sys tar tgz tmp txt vbs xls xlsm xlsx xml yaml yml
    """.words()
    .map(ending => copy ending)
)

const host_ends = ascii_set("/?")
const host_ends_with_scheme = ascii_set("/?#")
const joiners = ascii_set("-_")
const punctuation = ascii_set(".-_")

// Returns each indicator once, in the order that they first appear.
pub fn extract(text: Str) -> List<Indicator> {
  var plain = indicators.fold(text), found = Set<Indicator>()
  for (disguise, meaning) in disguises { plain = plain.replace(disguise, meaning) }

  for phrase in unicode.split_where(plain, c => ends_phrase(c)) {
    for line in resolve_backslashes(phrase).words() {
      for position, location in indicators.fold(decode_percents(mask_users(line)))
          .split_text("://") {
        found.extend(in_location(location, has_scheme: position > 0))
      }
    }
  }

  found.keys()
}

fn ends_phrase(c: Char) -> Bool {
  c.is_space() or c is '"' | '\'' | '<' | '>' | ',' | ';' | '|'
}

// In a Windows path a backslash is a slash. Elsewhere it may begin a log's escape for whitespace.
fn resolve_backslashes(phrase: Str) -> Text {
  has_drive = phrase.slice(1, 3) == `:\`
  if has_drive or phrase.contains(`\\`) { return phrase.replace(`\`, "/") }

  phrase.replace(`\n`, " ").replace(`\r`, " ").replace(`\t`, " ")
}

// A user or a password spells # as %23. Decoded, it would end the host, and the user's name would
// be taken for one.
fn mask_users(line: Str) -> Text {
  if not line.contains("%23") { return line }

  var masked = ""
  for position, location in line.split_text("://") {
    if position == 0 {
      masked.add(location)
      continue
    }

    host_end = location.find_in(host_ends_with_scheme) else location.size
    user_end = location[..host_end].find_last('@') else 0
    masked.add("://{location[..user_end].replace("%23", "_")}{location[user_end..]}")
  }

  masked
}

// Decodes each run of %XX escapes that spells UTF-8, however many times it was encoded.
fn decode_percents(text: Str) -> Text {
  var decoded = List<u8>(), at = 0
  while at < text.size {
    var run = List<u8>(), end = at
    while escape_at(text, end) is some((byte, next)) {
      run.push(byte)
      end = next
    }

    end = max(end, at + 1)
    decoded.extend(
      if run.size > 0 and run.utf8() is not none { run[..] } else { text.bytes[at..end] }
    )
    at = end
  }

  decoded.into_text() else panic("only whole characters were replaced")
}

// Returns the byte that's escaped at this offset, and where its escape ends.
fn escape_at(text: Str, at: Int) -> (u8, Int)? {
  if text.get(at) != '%' { return none }

  var byte = try hex_byte_at(text, at + 1), end = at + 3
  while byte == '%' and hex_byte_at(text, end) is some(inner) {
    byte = inner
    end += 2
  }

  (byte, end)
}

fn hex_byte_at(text: Str, at: Int) -> u8? {
  u8.of(try (try text.slice(at, at + 2)).parse_digits(16))
}

// Of a URL or a mail address only the host counts, since its user and path may be an internal
// host's secrets. A file's path has no domains in it, but the file may be named for its hash.
fn in_location(location: Str, has_scheme: Bool) -> List<Indicator> {
  rest = location.trim_prefix("//").trim_prefix("?")
  host_end = rest.find_in(if has_scheme { host_ends_with_scheme } else { host_ends }) else rest.size
  (before, after_user) = rest[..host_end].cut_last('@')
  found = in_words(after_user else before)
  if has_scheme or found.any(indicator => indicator.kind is not :hash) { return found }

  found + in_words(rest[host_end..]).filter(indicator => indicator.kind is not :domain)
}

fn in_words(text: Str) -> List<Indicator> {
  unicode
    .split_where(text, c => not is_in_word(c))
    .flat_map(run => run.split_text(".."))
    .flat_map(word => in_word(word.trim_chars(punctuation)))
}

// A letter of a script with no case ends a word, because Chinese, Thai and others put no spaces
// around a name. The combining accents are those of Latin, Greek and Cyrillic.
fn is_in_word(c: Char) -> Bool {
  c is '0'..='9' | '.' | '-' | '_' | ':' | '\u{300}'..='\u{36f}' or unicode.is_lower(c)
}

// A colon may be part of an IPv6 address, or may come after a label or before a port.
fn in_word(word: Str) -> List<Indicator> {
  (_, some(after_label)) = word.cut(':') else return in_name(word)
  for candidate in [word, word.trim_suffix(":"), after_label] {
    // Without the test for a digit, code such as `add::face` would be an address.
    if candidate.contains(":") and candidate.bytes.any(c => c.is_digit()) {
      if indicators.parse_address(candidate) is some(address) { return [address] }
    }
  }

  word.split(':').list().flat_map(name => in_name(name.trim_chars(punctuation)))
}

fn in_name(name: Str) -> List<Indicator> {
  (stem, some(ending)) = name.cut_last('.') else return addresses_and_hashes(name)

  // Prose may run on after a name, as in "evil.test-related".
  ending_size = if ending.starts_with("xn--") {
    ending.size
  } else {
    ending.find_in(joiners) else ending.size
  }

  if file_endings.has(ending[..ending_size]) { return addresses_and_hashes(stem) }
  if indicators.parse_domain(name[..stem.size + 1 + ending_size]) is some(domain) {
    return [domain]
  }

  addresses_and_hashes(name)
}

// These may be joined to other things, as in "192.0.2.1-192.0.2.9" or "md5_HASH".
fn addresses_and_hashes(name: Str) -> List<Indicator> {
  name.split_in(joiners)
    .filter_map(part => indicators.parse_address(part) else indicators.parse_hash(part))
}
