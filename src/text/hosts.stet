// Tells the host of a URL or a mail address from the user, the port and the path around it.
part of extraction

const host_ends = ascii_set("/?")
const host_ends_with_scheme = ascii_set("/?#")
const backslash = ascii_set(`\`)

// Of a URL or a mail address only the host counts, since its user and path may be an internal
// host's secrets.
fn Finds.indicators_in_location(
  edit self,
  location: Str,
  has_scheme: Bool,
  is_file_path: Bool,
) -> List<Indicator> {
  if has_scheme { return indicators_in_text(find_host(location, has_scheme).0) }

  found = indicators_without_scheme(location, is_file_path) + @common_name(location)

  // What looks like a date may be a folder too.
  dateless = without_dates(location) else return found
  indicators_without_scheme(dateless, is_file_path) + found
}

// A file's path has no domains in it, but the file may be named for its hash.
fn indicators_without_scheme(location: Str, is_file_path: Bool) -> List<Indicator> {
  (host, host_end) = find_host(location, has_scheme: false)
  var found = indicators_in_text(host), is_url = has_host(found)
  if location.strip_prefix("//") is some(rest) {
    if webdav_host(rest) is some(name) { found = indicators_in_inner_host(name) }
  } else {
    front = location[..host_end - host.size]
    if front.has('@') { found = indicators_before_user(front) + found }
    if after_opening_slashes(location) is some(rest) {
      opened = indicators_in_inner_host(webdav_host(rest) else find_host(rest, has_scheme: true).0)
      is_url = is_url or (has_host(opened) and not is_file_path)
      found += opened
    }
  }

  if is_url { return found }
  found
    + indicators_in_text(location[host_end..]).filter(indicator => indicator.kind is not :domain)
}

fn has_host(found: [Indicator]) -> Bool { found.any(indicator => indicator.kind is not :hash) }

// Returns the host, with any port, and the offset at which it ends.
fn find_host(location: Str, has_scheme: Bool) -> (Str, Int) {
  rest = location.trim_prefix("//").trim_prefix("?")
  size = rest.find_in(if has_scheme { host_ends_with_scheme } else { host_ends }) else rest.size
  (before, after_user) = rest[..size].cut_last('@')
  whole = after_user else before
  host = if has_scheme { before_backslash(whole) } else { whole }
  (host, location.size - rest.size + size - (whole.size - host.size))
}

// A browser reads a backslash as a slash. One that has nothing after it may only escape a quotation
// mark or a column's divider.
fn before_backslash(host: Str) -> Str {
  start = host.skip(0, backslash)
  (name, path) = host[start..].cut('\\')
  if path is none | some("") { host } else { host[..start + name.size] }
}

// What follows an inner URL's host may be the private URL's again, as in
// "bad.test&by=ann@lee.test". So the host is one word, from one argument.
fn find_inner_host(location: Str) -> (Str, Int) {
  argument = unicode.split_where(location, c => c == '&' or ends_url(c))[0]
  find_host(argument[..(argument.find_in(dividers) else argument.size)], has_scheme: true)
}

// Takes a host that stands inside something else, such as a URL or a value, and reads its first
// word.
fn indicators_in_inner_host(host: Str) -> List<Indicator> {
  word = unicode.split_where(host, c => not is_word_char(c)).first_where(run => not run.is_empty())
    else return []
  if indicators.parse_keeping_compatible(word) is some(address) { return [address] }

  // Anything but a port after the colon is a password that was cut short, and the name is a user's.
  (name, after) = word.cut_text("..").0.trim_suffix(":").cut(':')
  if after is some(rest) and not looks_like_port(rest.cut(':').0.trim_chars(punctuation)) {
    return []
  }

  indicators_in_name(name.trim_chars(punctuation))
}

// ## Ports

fn without_port(host: Str) -> Str {
  (before, after) = host.cut_last(':')
  if after is some(port) and looks_like_port(port) { before } else { host }
}

// Any number will do where what's before it is already taken for a host or an address, so that a
// mistyped port or a count doesn't hide that.
fn looks_like_port(text: Str) -> Bool { text.parse_digits(10) is not none }

// The range counts where the number alone decides what's before it. So "https://ann.lee:99999" has
// a password, and "1.2.3.4.70000" is a version.
fn is_valid_port(text: Str) -> Bool {
  text.parse_digits(10) is some(number) and u16.of(number) is not none
}
