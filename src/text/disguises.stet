// Undoes the ways in which the same text may be spelled, so that each name has just one.
part of extraction

// The ways in which analysts and logs disguise a name, so that nobody follows it by mistake. A full
// stop in a disguise is surely a dot.
const disguises: List<(Text, Text)> = [
  ("[。", "[."),
  ("(。", "(."),
  (`{。`, `{.`),
  (`\。`, `\.`),
  ("[dot]", "[.]"),
  ("(dot)", "[.]"),
  ("(.)", "[.]"),
  (`{dot}`, "[.]"),
  (`{.}`, "[.]"),
  ("[[.]]", "[.]"),
  (`\[.\]`, "[.]"),
  (" [.] ", "."),
  ("[.]", "."),
  (`\\.`, "."),
  (`\.`, "."),
  ("[:]", ":"),
  ("[://]", "://"),
  (`\/`, "/"),
  ("[at]", "[@]"),
  (" [@] ", "@"),
  ("[@]", "@"),
]

// Undoes all of a text's disguises and escapes at once, without regard to where a URL ends.
pub fn plain_text(text: Str) -> Text { decode_escapes(normalize(text)) }

// Undoes all but the full stops, and the escapes, which have to wait until it's known where each
// URL ends.
fn normalize(text: Str) -> Text { restore_punctuation(fold_characters(text)) }

// Undoes capitals, compatibility forms, a terminal's colors and HTML's references.
fn fold_characters(text: Str) -> Text {
  colorless = escapes.without_colors(indicators.fold_keeping_stops(text))
  indicators.fold_keeping_stops(escapes.decode_references(colorless))
}

fn restore_punctuation(take text: Text) -> Text { restore_lost_slashes(replace_disguises(text)) }

fn replace_disguises(take text: Text) -> Text {
  for (disguise, meaning) in disguises {
    if text.contains(disguise) { text = text.replace(disguise, meaning) }
  }

  text
}

// Puts back the slash that "https:/a.test" has lost. An escape may turn out to be that slash.
fn restore_lost_slashes(take text: Text) -> Text {
  if text.count(":/") == text.count("://") { return text }

  parts = text.split_text(":/")
  var mended = copy parts[0]
  for at in 1..parts.size {
    is_lost = parts[at].get(0) is some(first)
      and not (first is '/' | '%' or first.is_space())
      and not (parts[at].starts_with(`\u`) or parts[at].starts_with(`\x`))
    mended.add(if is_lost and ends_with_link_scheme(parts[at - 1]) { "://" } else { ":/" })
    mended.add(parts[at])
  }

  mended
}

// Does what `normalize` left: it decodes escapes such as %2e, and reads full stops as dots.
fn decode_escapes(take text: Text) -> Text { with_dots(decode_keeping_stops(text)) }

// A disguise may itself have been escaped, as in "evil%5B.%5Dtest".
fn decode_keeping_stops(take text: Text) -> Text {
  decoded = escapes.decode(text) else return text
  restore_punctuation(indicators.fold_keeping_stops(decoded))
}
