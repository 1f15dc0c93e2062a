// Sentences about the cellar.
import ./rules/tank { Tank }

pub fn capitalized(text: Str) -> Text {
  first = text.first_bytes(1)
  first.upper_ascii() + text[first.size..]
}

expect capitalized("the tub") == "The tub" and capitalized("") == ""

pub fn contents_of(tank: Tank) -> Text {
  if tank.liters.is_empty() { return "Empty" }
  tank.contents().map(((liquid, liters)) => "{liters} L {liquid.label}").join(", ")
}
