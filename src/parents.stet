// Adds each name's parent domain to a case's indicators.
import ./indicators { Indicator }
import ./secrecy { Secrets }

// Each domain that a case has only as a parent, with the names that give it.
pub type Origins = Map<Text, List<Text>>

// A parent comes straight after the first name that gives it, unless it was found itself.
pub fn add_to(found: [Indicator]) -> List<Indicator> {
  // No name is dropped, and nothing is added but the names' parents.
  claim every name in found { result.has(name) }
  claim every name in found {
    if name.parent() is some(parent) { result.has(parent) }
  }

  claim every each in result {
    any name in found { each == name or name.parent() == each }
  }

  var listed = List<Indicator>(), seen = Set.of(found)
  for at, name in found {
    invariant every each in seen { found.has(each) or listed.has(each) }
    invariant every done in found[..at] {
      listed.has(done) and if done.parent() is some(parent) { seen.has(parent) }
    }

    listed.push(name)
    if name.parent() is some(parent) and seen.add(parent) { listed.push(parent) }
  }

  listed
}

pub fn origins(found: [Indicator]) -> Origins {
  var given = Origins()
  own = Set.of(found)
  for name in found {
    if name.parent() is some(parent) and not own.has(parent) {
      given.get_or_insert(parent.value, []).push(name.value)
    }
  }

  given
}

// Returns whether a case has this domain only because a secret was cut in two.
pub fn is_cut_from_secret(domain: Str, given: Origins, secrets: Secrets) -> Bool {
  given.get(domain) is some(names) and names.all(name => secrets.is_cut_by(domain, name))
}
