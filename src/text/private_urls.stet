// Tells where a private URL's host ends. Nothing after that is looked up but another URL's host.
part of extraction

// Returns the offset at which a private URL's path, query or fragment begins, if one does.
fn private_host_end(
  location: Str,
  has_scheme: Bool,
  is_file_path: Bool,
  is_withheld: fn(Str) -> Bool,
) -> Int? {
  var start = 0
  if has_scheme {
    (host, end) = find_host(location, has_scheme)
    if end == location.size { return none }
    if is_private_host(host, is_withheld) { return end }
    start = end + 1
  }

  if is_file_path { return none }

  // A URL with no scheme may begin anywhere, as in "href=//corp.test/" or "/r?to=corp.test/".
  while location[start..].find_in(host_ends) is some(size) {
    end = start + size
    if domain_at_end(location[start..end]) is some(domain) and is_withheld(domain) { return end }
    start = end + 1
  }

  none
}

// A host may be withheld without being an indicator, as a marked word is.
fn is_private_host(host: Str, is_withheld: fn(Str) -> Bool) -> Bool {
  indicators_in_text(host).any(indicator => is_withheld(indicator.value))
    or (indicators.ascii_name(without_port(host)) is some(name) and is_withheld(name))
}

// Returns the domain that the text ends with, before any port. An internal one may have any last
// label, as "corp.k8s" does.
fn domain_at_end(text: Str) -> Text? {
  if not text.has('.') { return none }

  word = try unicode.split_where(without_port(text), c => c == ':' or not is_word_char(c)).last()
  name = try indicators.ascii_name((try word.split_text("..").last()).trim_chars(punctuation))
  (_, some(ending)) = name.cut_last('.') else return none
  if ending[0].is_letter() and not file_endings.has(ending) { name } else { none }
}

// A single letter is a drive's, as in `D:\\ann.lee`.
fn ends_with_scheme(text: Str) -> Bool {
  text.size >= 2 and text.bytes.last_items(2).all(c => c.is_letter() or c.is_digit())
}
