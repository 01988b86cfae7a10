// Reads one limit line, such as `oven.temp C 160 200.5`.

// Limits are exact, so two of them never compare wrongly because of rounding.
pub type Number = Decimal(9)

// `low` may be above `high` here. That's only a conflict if no other layer overrides the pair.
pub data LimitLine { tag: Text, unit: Text, low: Number, high: Number }

pub type LineError =
  | field_count(Int)
  | bad_tag(Text)
  | undeclared_unit(Text)
  | not_decimal(Text)
  | does_not_fit(Text)

pub const name_rule =
  "has to be letters, digits, '.', '_' and '-', and begin with a letter or a digit"

pub spec fn spells_name(word: [u8]) -> Bool {
  word.size > 0 and every at, byte in word {
    byte is 'a'..='z' | 'A'..='Z' | '0'..='9' or (at > 0 and byte is '.' | '_' | '-')
  }
}

spec fn spells_digits(word: [u8]) -> Bool {
  word.size > 0 and every byte in word { byte is '0'..='9' }
}

spec fn spells_unsigned(word: [u8]) -> Bool {
  spells_digits(word) or any at, byte in word {
    byte == '.' and spells_digits(word[..at]) and spells_digits(word[at + 1..])
  }
}

pub spec fn spells_decimal(word: [u8]) -> Bool {
  spells_unsigned(if word.size > 0 and word[0] is '+' | '-' { word[1..] } else { word })
}

// The rule for a tag, and for the name of a product or a band.
pub fn is_name(word: Str) -> Bool {
  claim result == spells_name(word)

  first = word.get(0) else return false
  (first.is_letter() or first.is_digit())
    and word.bytes.all(byte => byte.is_letter() or byte.is_digit() or byte is '.' | '_' | '-')
}

fn is_digits(text: Str) -> Bool {
  not text.is_empty() and text.bytes.all(byte => byte.is_digit())
}

// This is stricter than `Number.read`, which also takes `1e3`, `.5` and `5.`.
pub fn is_decimal(word: Str) -> Bool {
  claim result == spells_decimal(word)

  unsigned = word.strip_prefix("-") else word.strip_prefix("+") else word
  (whole, fraction) = unsigned.cut('.')
  is_digits(whole) and if fraction is some(digits) { is_digits(digits) } else { true }
}

fn read_number(word: Str) -> Number {
  if not is_decimal(word) { fail LineError.not_decimal(word) }
  Number.read(word) else fail LineError.does_not_fit(word)
}

// The number that a field spells, if it's a decimal number that fits.
pub spec fn number_in(word: [u8]) -> Number? {
  if spells_decimal(word) and word.utf8() is some(text) { Number.read(text) } else { none }
}

// A tag, a declared unit and two decimal numbers that fit.
pub spec fn is_valid(fields: [[u8]], units: Set<Text>) -> Bool {
  fields.size == 4
    and spells_name(fields[0])
    and (any unit in units { unit == fields[1] })
    and number_in(fields[2]) is not none
    and number_in(fields[3]) is not none
}

pub fn parse(fields: [Str], units: Set<Text>) -> LimitLine {
  claim succeeds == is_valid(fields, units)

  // It's taken as it was written.
  claim if succeeds {
    result.tag == fields[0]
      and result.unit == fields[1]
      and number_in(fields[2]) == result.low
      and number_in(fields[3]) == result.high
  }

  [tag, unit, low, high] = fields else fail LineError.field_count(fields.size)
  if not is_name(tag) { fail LineError.bad_tag(tag) }
  if not units.has(unit) { fail LineError.undeclared_unit(unit) }
  LimitLine { tag, unit, low: read_number(low), high: read_number(high) }
}
