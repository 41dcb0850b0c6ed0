// Keeps a user's name or a password from being taken for a host, and tells them from the text that
// runs into them, as in "ip=192.0.2.1&to=ann@a.test".
part of extraction

// Besides those of a word, a user's name may have these. A backslash follows a Windows domain, and
// the last two are in people's names.
const user_signs = "!#$%&*+=?@^`\\\{}~’·".char_list()

// An argument's value is a user's name or a password if its key has one of these in it.
const user_keys: List<Text> = ["account", "login", "uid", "user"]
const password_keys: List<Text> = ["pass", "pw", "secret", "token"]

// ## A mail address's user

// Takes text with no scheme, up to and including its last @. An address can hardly be a person's
// name or a password, so it's taken even where a domain or a hash would be in doubt.
fn indicators_before_user(text: Str) -> List<Indicator> {
  fields = split_fields(text)
  if fields.size == 1 { return [] }

  users = Set.of(fields.filter(field => field.has('@')).filter_map(field => user_in(field)))
  var found = List<Indicator>(), user_from = 0
  var is_login = false, is_user_value = false, is_password_value = false
  for at, field in fields {
    if field.starts_with("&") {
      (user_from, is_user_value, is_password_value) = (found.size, false, false)
    }

    // With an odd sign just before the @, as in "ann.lee(work)@", nothing shows where a user
    // begins.
    host = field.cut_last('@').1
    if host is not none and user_in(field) is none {
      found += addresses_among(found.split_off(user_from))
    }

    next = fields.get(at + 1) else break

    // A password runs to the last @, unless a mail address is followed by a sign of another script.
    is_login = (is_login or begins_password(field)) and (host is none or next[0] < 128)
    is_user_value = is_user_value or has_key(field, user_keys)
    is_password_value = is_password_value or has_key(field, password_keys)
    is_user = host is none and (is_user_value or split_words(field).any(word => users.has(word)))

    given = indicators_in_text(host else field)
    found += if is_login or is_password_value or is_user { addresses_among(given) } else { given }
    if host is not none { user_from = found.size }
  }

  found
}

// Each field but the first begins with what sets it off: a sign that a user's name can't have, or
// an & that begins an argument or follows a mail address.
fn split_fields(text: Str) -> List<Str> {
  var fields = List<Str>(), start = 0, has_host = false
  for (at, c) in unicode.char_indices(text) {
    is_divided = if c == '&' {
      has_host
        or unicode.split_prefix_where(text[at + 1..], d => is_word_char(d)).1.starts_with("=")
    } else {
      not is_word_char(c) and not user_signs.has(c)
    }

    if is_divided and at > 0 {
      fields.push(text[start..at])
      (start, has_host) = (at, false)
    }

    has_host = has_host or c == '@'
  }

  fields.push(text[start..])
  fields
}

fn user_in(field: Str) -> Str? { split_words(field.cut('@').0).last() }

// A colon may instead be a port's, a time's or an address's.
fn begins_password(field: Str) -> Bool {
  (name, some(rest)) = field.cut(':') else return false
  if split_words(name).is_empty() or is_valid_port(rest.cut(':').0) { return false }

  given = indicators_in_text(field)
  given.is_empty() or addresses_among(given) != given
}

fn has_key(field: Str, words: [Text]) -> Bool {
  field.cut('=') is (key, some(_)) and words.any(word => key.contains(word))
}

fn addresses_among(found: [Indicator]) -> List<Indicator> {
  found.filter(indicator => indicator.kind is :address)
}

// ## A URL's user

// A user or a password has to escape /, ? and #. Decoded, they would end the host, and the user's
// name would be taken for one.
fn mask_users(line: Str) -> Text {
  if not (line.has('%') and line.has('@')) { return line }

  var masked = ""
  for position, location in line.split_text("://") {
    url = if position == 0 { after_opening_slashes(location) else "" } else { location }
    masked.add(if position == 0 { location[..location.size - url.size] } else { "://" })

    host_end = url.find_in(host_ends_with_scheme) else url.size
    user_end = url[..host_end].find_last('@') else 0
    masked.add(masked_user(url[..user_end]) + url[user_end..])
  }

  masked
}

// What has another URL in it isn't a user, as in "a.test&to=https%3A%2F%2Fb.test&by=ann@lee.test".
fn masked_user(user: Str) -> Text {
  plain = decode_escapes(user)
  if plain.contains("://") { user } else { plain.split_in(host_ends_with_scheme).join("_") }
}
