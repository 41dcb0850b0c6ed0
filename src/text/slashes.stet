// Finds the names after a slash that doesn't begin a path, in text with no scheme.
part of extraction

const url_openers = ascii_set("=([`")

// Returns what follows the text's first slashes, if they begin a value, as in "src=//a.test/b".
fn after_opening_slashes(text: Str) -> Str? {
  at = try text.find_in(host_ends)
  if at > 0 and url_openers.has(text[at - 1]) { text[at..].strip_prefix("//") } else { none }
}

// Takes what follows a "//". In a share, an @ may come before WebDAV's "SSL" or port.
fn webdav_host(location: Str) -> Str? {
  (host, some(options)) = location.cut_in(host_ends).0.cut('@') else return none
  if options.split('@').all(option => option == "ssl" or looks_like_port(option)) {
    host
  } else {
    none
  }
}

// Puts spaces for the slashes of the dates that come before any path. Returns none if there are no
// such dates.
fn without_dates(location: Str) -> Text? {
  var dateless = "", rest = location
  while rest.find_in(host_ends) is some(at) and rest_of_date(rest[..at], rest[at..]) is some(date) {
    dateless.add(rest[..at] + date.replace("/", " "))
    rest = rest[at + date.size..]
  }

  if dateless.is_empty() { none } else { dateless + rest }
}

// A date is two or three numbers, with no name joined to either end. `after` begins at its slash.
fn rest_of_date(before: Str, after: Str) -> Str? {
  if not (before.bytes.last() is some(last) and last.is_digit()) { return none }

  word = try split_words(before).last()
  (rest, _) = unicode.split_prefix_where(after, c => c == '/' or (c != ':' and is_word_char(c)))
  numbers = "{word.cut_last(':').1 else word}{rest}".split_text("/").map(number => copy number)
  is_date =
    not word.has('.') and numbers.size is 2 | 3 and numbers.all(each => is_date_number(each))
  if is_date { rest } else { none }
}

fn is_date_number(text: Str) -> Bool {
  text.parse_digits(10) is some(number) and (text.size <= 2 or 1900 <= number <= 2099)
}

// Reads a certificate's subject, such as "/c=us/o=acme/cn=a.test". Its values may have spaces, so
// it may go on at the next slash. Any later "cn" may be a person, as it is in a directory.
fn Finds.common_name(edit self, location: Str) -> List<Indicator> {
  (before, some(subject)) = location.cut('/') else return []
  goes_on = replace(edit @is_in_subject, false) and indicators_in_text(before).is_empty()
  begins = before.bytes.last() is none | some('=' | ':') and not before.has('?')
  if not (begins or goes_on) { return [] }

  for attribute in subject.split('/') {
    (key, some(value)) = attribute.cut('=') else return []
    if not key.chars.all(c => is_word_char(c)) { return [] }
    if key == "cn" {
      named = indicators_in_inner_host(find_inner_host(value).0)
      return named.filter(name => not subject.contains("{name.value}@"))
    }
  }

  @is_in_subject = true
  []
}
