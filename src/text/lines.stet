// Divides text into lines, in three steps. A *stretch* runs up to anything that ends a URL, such as
// white space. Dividers cut that into a log's *columns*, and a log's \n, \r and \t cut a column
// into
// *lines*.
part of extraction

const dividers = ascii_set(",;|'")  // These divide a log's columns, but may also be in a URL.

data Line {
  text: Str,
  follows_divider: Bool,  // whether a URL in the line before could run on into it
  is_file_path: Bool,     // whether its slashes were all backslashes, which don't make it a URL
}

fn each_line(
  text: Str,
  joins_passwords: Bool,
  lines_of_column: fn(Str) -> List<Text>,
  visit: fn(Line),
) {
  for stretch in unicode.split_where(text, c => ends_url(c)) {
    columns = if joins_passwords {
      split_around_passwords(stretch)
    } else {
      stretch.split_in(dividers)
    }

    for column_number, column in columns {
      is_file_path = is_windows_path(column) and column.find_in(host_ends) is none
      for line_number, line in lines_of_column(column) {
        follows_divider = column_number > 0 and line_number == 0
        visit(Line { text: line, follows_divider, is_file_path })
      }
    }
  }
}

fn ends_url(c: Char) -> Bool { c.is_space() or c is '"' | '<' | '>' }

// In a Windows path a backslash is a slash. Elsewhere it may begin a log's escape for whitespace.
fn logged_lines(column: Str, is_withheld: fn(Str) -> Bool) -> List<Text> {
  if is_windows_path(column) { return [column.replace(`\`, "/")] }
  if not column.has('\\') { return [column] }

  split_at_escapes(without_escapes_in_paths(column), is_withheld)
}

fn is_windows_path(column: Str) -> Bool {
  (column.slice(1, 3) == `:\` and column[0].is_letter()) or column.contains(`\\`)
}

// Once a backslash has begun a URL's path, a later one before an n, an r or a t is a slash too.
fn without_escapes_in_paths(column: Str) -> Text {
  var locations = List<Text>()
  for position, location in column.split_text("://") {
    (_, end) = find_host(location, has_scheme: true)
    path = location[end..]
    locations.push(
      if position > 0 and is_backslash_path(path) {
        location[..end] + path.replace(`\n`, "/n").replace(`\r`, "/r").replace(`\t`, "/t")
      } else {
        location
      }
    )
  }

  locations.join("://")
}

// A first folder that could be a log's escape and a word, as `\team` could, leaves it to the next.
fn is_backslash_path(path: Str) -> Bool {
  for folder in (path.strip_prefix(`\`) else return false).split('\\') {
    first = folder.get(0) else return false
    if first is not 'n' | 'r' | 't' { return not escapes.begins_with_escape(`\` + folder) }
    if not folder.bytes.all(c => c.is_letter()) { return false }
  }

  false
}

// An escape's letter is kept if it begins a withheld name, as in `CORP\nasa.test`.
fn split_at_escapes(column: Str, is_withheld: fn(Str) -> Bool) -> List<Text> {
  var lines = List<Text>()
  spaced = column.replace(`\n`, " n").replace(`\r`, " r").replace(`\t`, " t")
  for position, line in spaced.split_text(" ") {
    keeps_letter = position == 0
      or (is_first_name_withheld(line, is_withheld)
        and not is_first_name_withheld(line[1..], is_withheld))
    lines.push(if keeps_letter { line } else { line[1..] })
  }

  lines
}

fn is_first_name_withheld(line: Str, is_withheld: fn(Str) -> Bool) -> Bool {
  decoded = decode_escapes(line)
  uncut_names(decoded).first() is some(word) and begins_with_withheld(word, is_withheld)
}
