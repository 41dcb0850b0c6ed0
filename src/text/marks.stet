// Finds the one host that a mark stands for.
part of extraction

const brackets = ascii_set("[]")

// Returns the host of plain text that's one name, address, URL or mail address, and nothing else.
pub fn sole_host(text: Str) -> Text? {
  if text.find_in(dividers) is not none or not text.chars.all(c => may_be_in_url(c)) { return none }

  (_, after_scheme) = text.cut_text("://")
  location = after_scheme else text
  (host, end) = find_host(location, after_scheme is not none)
  if after_scheme is none and not is_plainly_a_path(location[end..]) { return none }

  name = without_port(host)
  address = indicators.parse_address(host) else indicators.parse_address(name.trim_chars(brackets))
  if address is some(found) { found.value } else { indicators.ascii_name(name) }
}

// Catalan has a middle dot in its words.
fn may_be_in_url(c: Char) -> Bool {
  if Int(c) < 128 { return not ends_url(c) }
  indicators.is_letter_or_mark(c) or unicode.category(c) is :decimal_number or c == '\u{b7}'
}

// With no scheme, what follows a slash could be a prefix length, a netmask or another name.
fn is_plainly_a_path(path: Str) -> Bool {
  if path == "" or path == "/" { return true }

  folder = path[1..].cut('/').0
  folder.get(0) is some(first) and first.is_letter() and not folder.has('.') and not folder.has(':')
}
