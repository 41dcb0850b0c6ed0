// Divides a column at a log's escapes for white space, and tells those from a path's backslashes.
part of extraction

// In a Windows path a backslash is a slash. Elsewhere it may begin a log's escape for whitespace.
fn logged_lines(phrase: Str, is_withheld: fn(Str) -> Bool) -> List<Text> {
  if is_windows_path(phrase) { return [phrase.replace(`\`, "/")] }
  if not phrase.has('\\') { return [phrase] }

  split_at_escapes(without_escapes_in_paths(phrase), is_withheld)
}

fn is_windows_path(phrase: Str) -> Bool {
  (phrase.slice(1, 3) == `:\` and phrase[0].is_letter()) or phrase.contains(`\\`)
}

// Once a backslash has begun a URL's path, a later one before an n, an r or a t is a slash too.
fn without_escapes_in_paths(phrase: Str) -> Text {
  var locations = List<Text>()
  for position, location in phrase.split_text("://") {
    (_, end) = find_host(location, has_scheme: true)
    path = location[end..]
    locations.push(
      if position > 0 and is_backslash_path(path) {
        location[..end] + path.replace(`\n`, "/n").replace(`\r`, "/r").replace(`\t`, "/t")
      } else {
        location
      }
    )
  }

  locations.join("://")
}

// A first folder that could be a log's escape and a word, as `\team` could, leaves it to the next.
fn is_backslash_path(path: Str) -> Bool {
  for folder in (path.strip_prefix(`\`) else return false).split('\\') {
    first = folder.get(0) else return false
    if first is not 'n' | 'r' | 't' { return not escapes.begins_with_escape(`\` + folder) }
    if not folder.bytes.all(c => c.is_letter()) { return false }
  }

  false
}

// An escape's letter is kept if it begins a withheld name, as in `CORP\nasa.test`.
fn split_at_escapes(phrase: Str, is_withheld: fn(Str) -> Bool) -> List<Text> {
  var lines = List<Text>()
  spaced = phrase.replace(`\n`, " n").replace(`\r`, " r").replace(`\t`, " t")
  for position, line in spaced.split_text(" ") {
    keeps_letter = position == 0
      or (is_first_name_withheld(line, is_withheld)
        and not is_first_name_withheld(line[1..], is_withheld))
    lines.push(if keeps_letter { line } else { line[1..] })
  }

  lines
}

fn is_first_name_withheld(line: Str, is_withheld: fn(Str) -> Bool) -> Bool {
  decoded = unescape(line)
  whole_words(decoded).first() is some(word) and begins_with_withheld(word, is_withheld)
}
