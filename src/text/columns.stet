// Divides text into a log's columns, but not inside a URL's password, since the user's name would
// then be taken for a host.
part of extraction

const at_sign_starts = ascii_set(`@%\`)  // An @ may be escaped.

fn split_around_passwords(stretch: Str) -> List<Str> {
  pieces = stretch.split_in(dividers)
  if pieces.size == 1 or stretch.find_in(at_sign_starts) is none { return pieces }

  var found = List<Str>(), start = 0, end = 0, last_joined = 0
  for position, piece in pieces {
    last_joined = max(last_joined, position + rest_of_password(piece, pieces[position + 1..]))
    end += piece.size + 1
    if position == last_joined {
      found.push(stretch[start..end - 1])
      start = end
    }
  }

  found
}

// If this piece ends inside a password, returns how many more it takes to reach the host.
fn rest_of_password(piece: Str, following: [Str]) -> Int {
  // An escaped / may be in a password, unless all of the URL has been escaped.
  after_plain_scheme = piece.cut_last_text("://").1 else after_opening_slashes(piece)
  decoded = decode_escapes(after_plain_scheme else piece)
  after_escaped_scheme = decoded.cut_last_text("://").1
    else if after_plain_scheme is none { after_opening_slashes(decoded) } else { none }
  user = after_escaped_scheme else after_plain_scheme else return 0
  if before_path(user) != user or not has_password(after_escaped_scheme else decoded) { return 0 }

  var count = 0
  for position, next in following {
    written = if after_escaped_scheme is none { copy next } else { decode_escapes(next) }
    plain = decode_escapes(before_path(written))
    (own, other_url) = plain.cut_text("://")
    if own.has('@') { count = position + 1 }
    if before_path(written) != written or other_url is not none { break }
  }

  count
}

// A log's escape for white space ends a URL before its path too.
fn before_path(text: Str) -> Str {
  text.cut_in(host_ends_with_scheme).0.cut_text(`\n`).0.cut_text(`\r`).0.cut_text(`\t`).0
}

// Takes what follows a scheme. Its first colon may instead be a port's, or an IPv6 address's.
fn has_password(text: Str) -> Bool {
  (name, some(rest)) = text.cut(':') else return false
  not is_valid_port(rest) and not name.has('[') and parse_ipv6(text) is none
}
