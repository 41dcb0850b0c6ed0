// Reads a case from its line of JSON.
import json { Json }
import time
import ./extraction
import ./indicators { Indicator }
import ./quotas { Priority }
import ./secrecy { Mark, Secrets }

pub data Case { id: Text, priority: Priority, time_allowed: Duration, indicators: List<Indicator> }

pub data Rejection { case: Text?, reason: Text }

// What a line of input comes to. Its marks hold even if its case is rejected.
pub data Arrival { marks: List<Mark>, outcome: Outcome }

pub type Outcome = accepted(Case) | rejected(Rejection)

type TimeAllowed = time.Seconds where it > 0s, "must be more than 0"

data Written is Json {
  id: Text,
  priority: Priority = :routine,
  deadline_seconds: TimeAllowed,
  text: Text,
  confidential: Bool = false,
  confidential_names: List<Text> = [],
}

// `secrets` has what was withheld before this line came.
pub fn parse(line: [u8], secrets: Secrets) -> Arrival {
  // A confidential case marks every indicator that it has.
  claim if json.decode_strict<Written>(line) returns written {
    if written.confidential and result.outcome is :accepted(case) {
      every indicator in case.indicators { result.marks.has(:name(indicator.value)) }
    }
  }

  // This is strict, or a misspelled "confidential" would go unnoticed.
  written = json.decode_strict<Written>(line) catch e { return reject(line, "{e}") }

  var named = List<Mark>()
  for name in written.confidential_names {
    named += secrecy.parse_marks(name)
      else return reject(line, "{json.quote(name)} isn't a name, an address, a network or a hash")
  }

  // A confidential case skips nothing, since a name that it didn't find wouldn't be marked.
  own = Secrets.of(named)
  found = if written.confidential {
    extraction.extract(written.text)
  } else {
    extraction.extract_for_lookup(
      written.text,
      host => secrets.hides_host(host) or own.hides_host(host),
    )
  }

  marks = if written.confidential { marks_of(found) + named } else { named }
  case = Case {
    id: written.id,
    priority: written.priority,
    time_allowed: written.deadline_seconds,
    indicators: found,
  }

  Arrival { marks, outcome: :accepted(case) }
}

fn marks_of(found: [Indicator]) -> List<Mark> { found.map(indicator => :name(indicator.value)) }

// Salvages what marks it can, since another case may mention the same names.
fn reject(line: [u8], reason: Str) -> Arrival {
  doc = json.parse(line) catch _ {
    return Arrival { marks: [], outcome: :rejected(Rejection { case: none, reason }) }
  }

  var marks = List<Mark>()
  if doc.at("confidential").as_bool() == true {
    marks += marks_of(extraction.extract(doc.at("text").as_text() else ""))
  }

  for name in texts_in(doc.at("confidential_names")) {
    marks += secrecy.parse_marks(name) else secrecy.salvage_marks(name)
  }

  Arrival { marks, outcome: :rejected(Rejection { case: doc.at("id").as_text(), reason }) }
}

// The mistake may be a name that isn't in a list, or something else among the names.
fn texts_in(names: json.Node) -> List<Text> {
  if names.as_text() is some(name) { return [name] }

  items = names.as_list() else return []
  items.filter_map(item => item.as_text().map(name => copy name))
}
