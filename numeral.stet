// Numbers as people write them, which the claims on reading and printing are stated in. Nothing
// here is compiled.
import big { power }
import ./rational { Rational, ratio }

// Says that the text is an optional sign and then a whole number, a fraction or a decimal, and
// that it stands for this number.
pub spec fn spells(text: [u8], number: Rational) -> Bool {
  (are_digits(unsigned(text)) and number == ratio(signed_value(text), 1))
    or any at in 0..text.size { spells_around(text, at, number) }
}

// The same, for text that has its slash or its decimal point at `at`.
pub spec fn spells_around(text: [u8], at: Int, number: Rational) -> Bool {
  require 0 <= at < text.size

  (before, after) = (text[..at], text[at + 1..])
  (bottom, scale) = (value_of_digits(after, 10), power(10, after.size))
  are_digits(after) and match text[at] {
    '/' => are_digits(unsigned(before))
      and bottom > 0
      and number == ratio(signed_value(before), bottom)
    '.' => (unsigned(before).is_empty() or are_digits(unsigned(before)))
      and number == ratio(signed_value(before) * scale + sign(before) * bottom, scale)
    else => false
  }
}

// How top / bottom is printed.
pub spec fn printed(top: Int, bottom: Int) -> [u8] {
  require bottom > 0

  if bottom == 1 { signed_decimal(top) } else { signed_decimal(top) + "/" + decimal(bottom) }
}

pub spec fn are_digits(text: [u8]) -> Bool {
  text.size > 0 and every c in text { '0' <= c <= '9' }
}

pub spec fn unsigned(text: [u8]) -> [u8] {
  if text.size > 0 and text[0] is '+' | '-' { text[1..] } else { text }
}

pub spec fn sign(text: [u8]) -> Int {
  if text.size > 0 and text[0] == '-' { -1 } else { 1 }
}

pub spec fn signed_value(text: [u8]) -> Int { sign(text) * value_of_digits(unsigned(text), 10) }

pub proof fn printing_spells(top: Int, bottom: Int) {
  require bottom > 0
  claim spells(printed(top, bottom), ratio(top, bottom))

  prove unsigned(signed_decimal(top)) == decimal(max(top, -top))
  prove if bottom > 1 {
    spells_around(printed(top, bottom), signed_decimal(top).size, ratio(top, bottom))
  }
}

// Digits that are added on the right move the others up by a place each.
proof fn digits_join(left: [u8], right: [u8]) {
  decreases right.size
  claim value_of_digits(left + right, 10)
    == value_of_digits(left, 10) * power(10, right.size) + value_of_digits(right, 10)

  if right.size > 0 { digits_join(left, right[..right.size - 1]) }
}

// A decimal without its point is the whole number that's its numerator.
pub proof fn point_is_dropped(whole: [u8], places: [u8]) {
  require are_digits(places)
  claim are_digits(unsigned(whole + places))
    == (unsigned(whole).is_empty() or are_digits(unsigned(whole)))
  claim signed_value(whole + places)
    == signed_value(whole) * power(10, places.size) + sign(whole) * value_of_digits(places, 10)

  digits_join(unsigned(whole), places)
}

// A numeral has at most one slash or point, so the first is the only one to try.
pub proof fn first_mark_decides(text: [u8]) {
  claim every number: Rational {
    spells(text, number)
      == if (text.find('/') else text.find('.')) is some(at) {
        spells_around(text, at, number)
      } else {
        are_digits(unsigned(text)) and number == ratio(signed_value(text), 1)
      }
  }
}
