// Finds the indicators in a case's text. A name has to be found whole, because a fragment of a
// confidential one wouldn't be recognized, and would be sent outside.
//
// `search` takes a text through these stages. The parts that do each are in parentheses.
// 1. Its capitals and its disguises are undone (disguises).
// 2. It's divided into *lines*, which have no white space in them (lines, columns).
// 3. Each line's escapes are decoded, once its URLs' users have been masked (disguises, users).
// 4. The line is cut at each "://" into *locations*, and what may be looked up in each is told from
//    its user and its path (private_urls, hosts, slashes, users).
// 5. That's divided into *words*, which give the indicators (words, ipv6, stems).
// 6. Those that the whole line shows to be *fragments* are dropped (fragments).
//
// `read_case` searches again if a password had a divider in it, or if raw mail had broken up a
// secret (mail), and then checks the links (links). For a confidential case, `mentions` also reads
// what stage 4 leaves out (mentions). A mark has to come to just one host (marks).
part columns
part disguises
part fragments
part hosts
part ipv6
part lines
part links
part mail
part marks
part mentions
part private_urls
part slashes
part stems
part users
part words

import unicode
import ./escapes
import ../indicators { Indicator, full_stop, joiners, with_dots }

// The indicators are there once each, in the order that they first appear.
pub data Reading { indicators: List<Indicator>, has_unread_link: Bool }

// What a text has given so far, and what one line leaves open for the next.
data Finds {
  indicators: Set<Indicator> = Set(),
  links: Set<List<Indicator>> = Set(),  // what each link's host gave, or nothing if it's half read
  may_have_link_with_user: Bool = false,
  has_joined_columns: Bool = false,  // whether a divider was taken for part of a password
  is_in_private_url: Bool = false,
  is_in_subject: Bool = false,  // whether a certificate's subject is yet to give its common name
}

// This is for text that's being marked, so no URL counts as private, and no column as a password.
pub fn extract(text: Str) -> List<Indicator> {
  with_one_spelling(search(text, joins_passwords: false, _ => false).indicators, _ => false)
}

// Takes only hosts from a private URL, which is one whose host is withheld.
pub fn read_case(text: Str, is_withheld: readonly fn(Str) -> Bool) -> Reading {
  var finds = search(text, joins_passwords: true, is_withheld)
  if finds.has_joined_columns {
    finds.send_only(search(text, joins_passwords: false, is_withheld).indicators, is_withheld)
  }

  if mend_mail(text, finds.indicators, is_withheld) is some(mended) {
    as_written = replace(edit finds, search(mended, joins_passwords: true, is_withheld))
    finds.send_only(as_written.indicators, is_withheld)
  }

  has_unread_link = finds.links.any(given => not given.any(each => finds.indicators.has(each)))
    or (finds.may_have_link_with_user and has_backslash_in_user(text))
  Reading { indicators: with_one_spelling(finds.indicators, is_withheld), has_unread_link }
}

// An IPv4-compatible address counts as its IPv4 one, unless that would get a withheld one sent.
fn with_one_spelling(found: Set<Indicator>, is_withheld: fn(Str) -> Bool) -> List<Indicator> {
  Set.of(found.map(written => {
    plain = written.unwrapped()
    is_kept = plain != written and is_withheld(written.value) and not is_withheld(plain.value)
    if is_kept { copy written } else { plain }
  })).keys()
}

// Passwords and mail are put together to keep things inside, so that may add only what's withheld.
fn Finds.send_only(edit self, allowed: Set<Indicator>, is_withheld: fn(Str) -> Bool) {
  @indicators.retain(indicator => allowed.has(indicator) or is_withheld(indicator.value))
}

fn search(text: Str, joins_passwords: Bool, is_withheld: readonly fn(Str) -> Bool) -> Finds {
  var finds = Finds {}
  each_line(
    normalize(text),
    joins_passwords,
    column => logged_lines(column, is_withheld),
    line => { finds.add_line(line, is_withheld) },
  )

  finds
}

fn Finds.add_line(edit self, line: Line, is_withheld: fn(Str) -> Bool) {
  if line.text.find_in(dividers) is not none { @has_joined_columns = true }
  if not line.follows_divider { @is_in_private_url = false }

  sentences = decode_keeping_stops(mask_users(line.text))
  decoded = with_dots(sentences)
  candidates = @read_locations(decoded, line.is_file_path, is_withheld)
  @indicators.extend(without_fragments(candidates, decoded, sentences, is_withheld))
}

// Returns a decoded line's indicators, and notes its links. A private URL that begins in the line
// takes up the rest of it.
fn Finds.read_locations(
  edit self,
  line: Str,
  is_file_path: Bool,
  is_withheld: fn(Str) -> Bool,
) -> List<Indicator> {
  locations = line.split_text("://")
  has_at_sign = line.has('@')
  var found = List<Indicator>()
  for position, location in locations {
    has_scheme = position > 0
    is_link = has_scheme and ends_with_link_scheme(locations[position - 1])
    if is_link and has_at_sign { @may_have_link_with_user = true }

    if not @is_in_private_url {
      end = private_host_end(location, has_scheme, is_file_path, is_withheld)
      given =
        @indicators_in_location(location[..(end else location.size)], has_scheme, is_file_path)
      if is_link { @add_link(location, find_host(location, has_scheme), given) }
      found += given
      @is_in_private_url = end is not none
    } else if has_scheme and ends_with_scheme(locations[position - 1]) {
      host = find_inner_host(location)
      given = indicators_in_inner_host(host.0)
      if is_link { @add_link(location, host, given) }
      found += given
    } else if is_link {
      @links.add([])
    }
  }

  found
}

fn Finds.add_link(edit self, location: Str, host_and_end: (Str, Int), given: [Indicator]) {
  (host, end) = host_and_end
  is_whole = whole_host(location[end - host.size..]) is some(whole) and given.has(whole)
  @links.add(if is_whole { copy given } else { [] })
}
