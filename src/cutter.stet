// A simplified form of the Library of Congress's Cutter table. It spreads names over the digits, so
// that later ones seldom need a long mark.
import ./call_number { Initial, Mark }
import ./filing { Name }

// Returns the mark that the book would get on an empty shelf.
pub fn mark_for(name: Name) -> Mark {
  claim result.initial == name.initial()

  second = name.surname.get(1) else ' '
  var digits = match name.surname[0] {
    'a' | 'e' | 'i' | 'o' | 'u' => digit_for(second, 2, "dlnprsu")
    's' => digit_for(second, 2, "cehmtuw")
    else => digit_for(second, 3, "eioruy")
  }

  if name.surname.get(2) is some(third) { digits.add(digit_for(third, 3, "eimptw")) }
  Mark { initial: Initial(name.surname[0].upper_ascii()), digits }
}

// The digit starts at `least`, and goes up by one at each letter in `steps`.
fn digit_for(letter: u8, least: Int, steps: Str) -> Text {
  "{least + steps.bytes.count(step => step <= letter)}"
}
