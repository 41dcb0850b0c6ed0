// Reads what marks it can from a line that was rejected, since another case may mention the same
// names. The line may not be JSON at all, so this goes by its quotation marks alone.
import json
import ./text/extraction
import ./indicators
import ./parents
import ./secrecy { Mark }

const between_marks = ascii_set(" \t\r\n,;|")

pub fn marks_in(line: [u8]) -> List<Mark> {
  pieces = split_at_quotes(line.utf8_lossy())
  var marks = Set<Mark>()

  // A stray quotation mark leaves no way to tell where the text ends, so all of the line counts.
  if values_of("confidential", pieces).any(at => is_set(pieces[at..])) {
    has_parents = values_of("parents", pieces).any(at => is_set(pieces[at..]))
    for piece in pieces {
      var mentioned = extraction.mentions(piece)
      if has_parents { mentioned += parents.add_to(extraction.extract(piece)) }
      marks.extend(mentioned.map(found => Mark.name(found.value)))
    }
  }

  for at in values_of("confidential_names", pieces) {
    for name in names_in(pieces[at..]) {
      marks.extend(secrecy.parse_marks(name) else (networks_in(name) + indicators_in(name)))
    }
  }

  marks.keys()
}

fn indicators_in(text: Str) -> List<Mark> {
  extraction.extract(text).map(found => :name(found.value))
}

fn networks_in(text: Str) -> List<Mark> {
  words = extraction.plain_text(text).split_in(between_marks)
  words.filter_map(indicators.parse_network).map(network => :network(network))
}

// In a line that's JSON, every other piece is a string.
fn split_at_quotes(line: Str) -> List<Text> {
  var pieces = List<Text>(), start = 0, is_escaped = false
  for at, c in line.bytes {
    if c == '"' and not is_escaped {
      pieces.push(unescape(line[start..at]))
      start = at + 1
    }

    is_escaped = c == '\\' and not is_escaped
  }

  pieces.push(unescape(line[start..]))
  pieces
}

// This goes a word at a time, so that one bad escape doesn't spoil the others.
fn unescape(piece: Str) -> Text {
  piece.words().map(word => json.unquote("\"{word}\"") else copy word).join(" ")
}

// Returns the position of each piece that has the colon after this field's name.
fn values_of(field: Str, pieces: [Text]) -> List<Int> {
  var positions = List<Int>()
  for at in 1..pieces.size {
    if pieces[at - 1].equals_no_case_ascii(field) and pieces[at].starts_with(":") {
      positions.push(at)
    }
  }

  positions
}

// Anything counts that doesn't begin as false, null, no or 0 does, in quotation marks or not.
fn is_set(value: [Text]) -> Bool {
  written = value.first_items(2).join("").trim_prefix(":").trim().lower_ascii()
  written.get(0) is not none | some('f' | 'n' | '0')
}

// A name that was cut short is left out, since what's left of "company.test" might be "com".
fn names_in(value: [Text]) -> List<Text> {
  var names = List<Text>()
  for at in 1..value.size - 1 by 2 {
    is_next_field = value[at + 1].starts_with(":")
    if value[at - 1].has(']') or is_next_field { break }
    names.push(value[at])
  }

  names
}
