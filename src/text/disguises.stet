// Undoes the ways in which the same text may be spelled, so that each name has just one.
part of extraction

// The ways in which analysts and logs disguise a name, so that nobody follows it by mistake. A full
// stop in a disguise is surely a dot.
const disguises: List<(Text, Text)> = [
  ("[。", "[."),
  ("(。", "(."),
  (`{。`, `{.`),
  (`\。`, `\.`),
  ("[dot]", "[.]"),
  ("(dot)", "[.]"),
  ("(.)", "[.]"),
  (`{dot}`, "[.]"),
  (`{.}`, "[.]"),
  ("[[.]]", "[.]"),
  (`\[.\]`, "[.]"),
  (" [.] ", "."),
  ("[.]", "."),
  (`\\.`, "."),
  (`\.`, "."),
  ("[:]", ":"),
  ("[://]", "://"),
  (`\/`, "/"),
  ("[at]", "[@]"),
  (" [@] ", "@"),
  ("[@]", "@"),
]

// Returns a mark's text with its disguises and its escapes undone.
pub fn plain_text(text: Str) -> Text { unescape(unwrap(text)) }

// Undoes all but the full stops, and the escapes, which have to wait until it's known where each
// URL ends.
fn unwrap(text: Str) -> Text { undisguise(uncover(text)) }

fn uncover(text: Str) -> Text {
  colorless = escapes.without_colors(indicators.fold_keeping_stops(text))
  indicators.fold_keeping_stops(escapes.decode_references(colorless))
}

fn unescape(take text: Text) -> Text { with_dots(unescape_keeping_stops(text)) }

// A disguise may itself have been escaped, as in "evil%5B.%5Dtest".
fn unescape_keeping_stops(take text: Text) -> Text {
  decoded = escapes.decode(text) else return text
  undisguise(indicators.fold_keeping_stops(decoded))
}

fn undisguise(take text: Text) -> Text {
  for (disguise, meaning) in disguises {
    if text.contains(disguise) { text = text.replace(disguise, meaning) }
  }

  with_both_slashes(text)
}

// Puts back the slash that "https:/a.test" has lost. An escape may turn out to be that slash.
fn with_both_slashes(take text: Text) -> Text {
  if text.count(":/") == text.count("://") { return text }

  parts = text.split_text(":/")
  var mended = copy parts[0]
  for at in 1..parts.size {
    is_lost = parts[at].get(0) is some(first)
      and not (first is '/' | '%' or first.is_space())
      and not (parts[at].starts_with(`\u`) or parts[at].starts_with(`\x`))
    mended.add(if is_lost and ends_with_link_scheme(parts[at - 1]) { "://" } else { ":/" })
    mended.add(parts[at])
  }

  mended
}
