// Tells whether a link may lead somewhere other than where its indicators say.
part of extraction

const emoji_ranges: List<Int> = unicode.property_ranges("Emoji") else panic("Unicode defines it")
const scheme_wrappers = ascii_set("[]()")
const crossed_letters = ascii_set("tx*_-")  // These stand for the t's of "http".

// Shows where a backslash stood, after it's been read as part of an escape or a disguise. Unicode
// keeps this code point for a program's own use.
const backslash_trace = "\u{fdd0}"

// Takes the text before a "://". Prose may run into a link, so any text may come first.
fn ends_with_link_scheme(text: Str) -> Bool {
  letters = text.replace(backslash_trace, "").split_in(scheme_wrappers).join("")
  letters.trim_suffix("s").bytes.last_items(4) is ['h', second, third, 'p']
    and crossed_letters.has(second)
    and crossed_letters.has(third)
}

// Reads the name that the text begins with as a browser would, with all that's joined to it.
fn whole_host(text: Str) -> Indicator? {
  plain = escapes.decode_symbols(text.cut_in(host_ends).0)
  if ipv6_in(first_name(plain)) is some(address) { return address }

  starred = escapes.with_wildcards(plain)
  pieces = first_name(starred).cut(':').0.split('*').map(piece => piece.trim_chars(punctuation))
  Indicator.parse(pieces.first_where(piece => piece.has('.')) else pieces[0])
}

fn first_name(host: Str) -> Str {
  (_, rest) = unicode.split_prefix_where(host, c => not may_be_in_host(c))
  unicode.split_prefix_where(rest, c => may_be_in_host(c)).0.cut_text("..").0
}

fn may_be_in_host(c: Char) -> Bool { is_name_char(c) or c is ':' | '*' or is_emoji(c) }

// Unicode counts #, * and the digits too, for their keycaps.
fn is_emoji(c: Char) -> Bool {
  Int(c) >= 128 and emoji_ranges.chunks(2).any(range => range[0] <= Int(c) <= range[1])
}

// A browser ends the host at such a backslash, and goes to what we take for the user.
fn has_backslash_in_user(text: Str) -> Bool {
  visible = fold_characters(text)
  if not visible.has('\\') { return false }

  traced = restore_punctuation(visible.replace(`\`, backslash_trace + `\`))
  var has_one = false
  each_line(traced, joins_passwords: true, traced_lines, line => {
    has_one = has_one or has_trace_in_user(line.text)
  })

  has_one
}

fn traced_lines(column: Str) -> List<Text> {
  if column.contains(backslash_trace) { logged_lines(column, _ => false) } else { [] }
}

fn has_trace_in_user(line: Str) -> Bool {
  // An escape for one of the link's own signs is no part of its user.
  var decoded = decode_escapes(mask_users(line))
  for sign in [":", "/", "@"] { decoded = decoded.replace(backslash_trace + sign, sign) }

  locations = decoded.split_text("://")
  for position in 1..locations.size {
    (host, end) = find_host(locations[position], has_scheme: true)
    user = locations[position][..end - host.size]
    if user.contains(backslash_trace) and ends_with_link_scheme(locations[position - 1]) {
      return true
    }
  }

  false
}
