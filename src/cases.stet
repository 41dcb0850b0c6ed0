// Reads a case from its line of JSON.
import json { Json }
import time
import ./text/extraction { Reading }
import ./indicators { Indicator }
import ./parents
import ./quotas { Priority }
import ./salvage
import ./secrecy { Mark, Secrets }

pub data Case {
  id: Text,
  priority: Priority,
  time_allowed: Duration,
  indicators: List<Indicator>,
  has_unread_link: Bool,
  follow_for: Duration? = none,
  parents: parents.Origins = Map(),
}

// What a line of input comes to. Its marks hold even if its case is rejected.
pub data Arrival { marks: List<Mark>, outcome: Outcome }

pub type Outcome = accepted(Case) | unfollow(id: Text) | rejected(case: Text?, reason: Text)

type TimeAllowed = time.Seconds where it > 0s, "must be more than 0"

data Written {
  id: Text,
  priority: Priority = :routine,
  deadline_seconds: TimeAllowed,
  follow_seconds: TimeAllowed? = none,
  text: Text,
  parents: Bool = false,
  confidential: Bool = false,
  confidential_names: List<Text> = [],
}

Written is Json { null_is_none = false }

data Unfollow is Json { unfollow: Text }

// `secrets` has what was withheld before this line came.
pub fn parse(line: [u8], secrets: Secrets) -> Arrival {
  // A confidential case marks every indicator that it has, and all else that it mentions.
  claim if json.decode_strict<Written>(line) returns written {
    if written.confidential and result.outcome is :accepted(case) {
      (every indicator in case.indicators { result.marks.has(:name(indicator.value)) })
        and every other in extraction.mentions(written.text) {
          result.marks.has(:name(other.value))
        }
    }
  }

  // A case that doesn't ask for parents has just what's found in its text.
  claim if json.decode_strict<Written>(line) returns written and result.outcome is :accepted(case) {
    last extraction.read_case returned reading
      and case.has_unread_link == reading.has_unread_link
      and case.indicators
        == if written.parents { parents.add_to(reading.indicators) } else { reading.indicators }
  }

  // This is strict, or a misspelled "confidential" would go unnoticed.
  written = json.decode_strict<Written>(line) catch e {
    request = json.decode_strict<Unfollow>(line) catch _ { return reject(line, reason_for(e)) }
    return Arrival { marks: [], outcome: :unfollow(request.unfollow) }
  }

  var named = List<Mark>()
  for name in written.confidential_names {
    named += secrecy.parse_marks(name)
      else return reject(line, "{json.quote(name)} isn't a name, an address, a network or a hash")
  }

  // A confidential case skips nothing, since a name that it didn't find wouldn't be marked.
  own = Secrets.of(named)
  Reading { indicators: found, has_unread_link } = take extraction.read_case(
    written.text,
    host => not written.confidential and (secrets.hides_host(host) or own.hides_host(host)),
  )

  listed = if written.parents { parents.add_to(found) } else { found }
  marks = if written.confidential {
    marks_of(listed + extraction.mentions(written.text)) + named
  } else {
    named
  }

  case = Case {
    id: written.id,
    priority: written.priority,
    time_allowed: written.deadline_seconds,
    indicators: listed,
    has_unread_link,
    follow_for: written.follow_seconds,
    parents: if written.parents { parents.origins(found) } else { Map() },
  }

  Arrival { marks, outcome: :accepted(case) }
}

// The library has other words for a null.
fn reason_for(mistake: json.Error) -> Text {
  is_bad_parents = mistake.path == "parents" and mistake.cause is :invalid
  if is_bad_parents { `"parents": must be true or false` } else { "{mistake}" }
}

fn marks_of(found: [Indicator]) -> List<Mark> {
  claim every indicator in found { result.has(:name(indicator.value)) }

  Set.of(found).keys().map(indicator => :name(indicator.value))
}

fn reject(line: [u8], reason: Str) -> Arrival {
  Arrival { marks: salvage.marks_in(line), outcome: :rejected(id_in(line), reason) }
}

fn id_in(line: [u8]) -> Text? {
  doc = json.parse(line) catch _ { return none }
  doc.at("id").as_text()
}
