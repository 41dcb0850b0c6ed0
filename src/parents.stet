// Adds each name's parent domain to a case's indicators.
import ./indicators { Indicator }

// A parent comes straight after the first name that gives it, unless it was found itself.
pub fn add_to(found: [Indicator]) -> List<Indicator> {
  var listed = List<Indicator>(), seen = Set.of(found)
  for name in found {
    listed.push(name)
    if name.parent() is some(parent) and seen.add(parent) { listed.push(parent) }
  }

  listed
}
