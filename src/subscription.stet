// What one subscription is sent of one reading.
import ./chains { has_no_repeat, Hop, reaches }
import ./filter { Filter }
import ./fraction { Fraction, Places }
import ./names { Name, Word }

pub data Subscription { id: Word, filter: Filter, places: Places }

// A value under a name. It's exact until it's written out.
pub data Reading { name: Name, value: Fraction }

// Returns the reading under each of its names that this subscription asked for. `hops` are its
// names, and `value` is what was published.
pub fn Subscription.select(self, hops: [Hop], value: Fraction) -> List<Reading> {
  proved require has_no_repeat(hops)

  // It comes once under each matching name, and never under any other.
  claim every name: Name {
    result.count(reading => reading.name == name)
      == if @filter.matches(name) and reaches(hops, name) { 1 } else { 0 }
  }

  // Each value is converted exactly, for the name that it comes under.
  claim every reading in result {
    any hop in hops {
      hop.name == reading.name and reading.value.is_exactly(hop.conversion.on(value.terms()))
    }
  }

  var readings = List<Reading>()
  for hop in hops {
    if @filter.matches(hop.name) {
      readings.push(Reading { name: hop.name, value: hop.conversion.apply(value) })
    }
  }

  readings
}

// This is the only place where a value is rounded.
pub fn Subscription.line(self, tag: Str, reading: Reading) -> Text {
  "{tag} {@id} {reading.name.path()} {reading.value.rounded_text(@places)}\n"
}
