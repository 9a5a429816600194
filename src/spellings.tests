// The words and characters that tests type in place of plainer ones.
import unicode

// The words that stand for another, written out from the owner's list.
pub table Twin | other: Str  | usual: Str {
  circumflex   | "gâteau"    | "gateau"
  french       | "gâteaux"   | "gateau"
  half_french  | "gateaux"   | "gateau"
  elevator     | "elevator"  | "lift"
  cellar       | "cellar"    | "basement"
  closet       | "closet"    | "cupboard"
  rooftop      | "rooftop"   | "roof"
  caretaker    | "caretaker" | "janitor"
}

// All that Unicode counts as white space or format, and that a line can hold.
pub const invisibles = (chars_of("White_Space") + chars_of("Cf")).filter(c => c != '\n')

// Every character that has a Unicode property.
pub fn chars_of(property: Str) -> List<Char> {
  ranges = unicode.property_ranges(property) else panic("it's a property")
  var chars = List<Char>()
  for range in ranges.chunks(2) {
    for code in range[0]..=range[1] { chars.push(Char.of(u32(code)) else panic("it's a Char")) }
  }

  chars
}
