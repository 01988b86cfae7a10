// Reads a tag line, which is any of the four kinds of line that say something about a tag. Only the
// kind `oven.temp C 160 200.5` is called a limit line, and `high: oven.temp C 190` isn't one.

// Limits are exact, so two of them never compare wrongly because of rounding.
pub type Number = Decimal(9)

// A `pair` is a limit line, and the others change a limit from the layers below.
pub table Kind | field_count: Int | form: Str {
  pair         | 4                | "TAG UNIT LOW HIGH"
  low          | 4                | "low: TAG UNIT VALUE"
  high         | 4                | "high: TAG UNIT VALUE"
  shift        | 5                | "shift: TAG UNIT LOW HIGH"
}

// A low may be above its high here, since only the final pair has to be in order.
pub type Setting =
  | pair(low: Number, high: Number)
  | low(Number)
  | high(Number)
  | shift(low: Number, high: Number)

pub data TagLine { tag: Text, unit: Text, setting: Setting }

pub type LineError =
  | field_count(Kind, Int)
  | bad_tag(Text)
  | undeclared_unit(Text)
  | not_decimal(Text)
  | does_not_fit(Text)

pub const name_rule =
  "has to be letters, digits, '.', '_' and '-', and begin with a letter or a digit"

pub spec fn spells_name(word: [u8]) -> Bool {
  word.size > 0 and every at, byte in word {
    byte is 'a'..='z' | 'A'..='Z' | '0'..='9' or (at > 0 and byte is '.' | '_' | '-')
  }
}

spec fn spells_digits(word: [u8]) -> Bool {
  word.size > 0 and every byte in word { byte is '0'..='9' }
}

spec fn spells_unsigned(word: [u8]) -> Bool {
  spells_digits(word) or any at, byte in word {
    byte == '.' and spells_digits(word[..at]) and spells_digits(word[at + 1..])
  }
}

pub spec fn spells_decimal(word: [u8]) -> Bool {
  spells_unsigned(if word.size > 0 and word[0] is '+' | '-' { word[1..] } else { word })
}

// The rule for a tag, and for the name of a product or a band.
pub fn is_name(word: Str) -> Bool {
  claim result == spells_name(word)

  first = word.get(0) else return false
  (first.is_letter() or first.is_digit())
    and word.bytes.all(byte => byte.is_letter() or byte.is_digit() or byte is '.' | '_' | '-')
}

fn is_digits(text: Str) -> Bool {
  not text.is_empty() and text.bytes.all(byte => byte.is_digit())
}

// This is stricter than `Number.read`, which also takes `1e3`, `.5` and `5.`.
pub fn is_decimal(word: Str) -> Bool {
  claim result == spells_decimal(word)

  unsigned = word.strip_prefix("-") else word.strip_prefix("+") else word
  (whole, fraction) = unsigned.cut('.')
  is_digits(whole) and if fraction is some(digits) { is_digits(digits) } else { true }
}

fn read_number(word: Str) -> Number {
  if not is_decimal(word) { fail LineError.not_decimal(word) }
  Number.read(word) else fail LineError.does_not_fit(word)
}

// The number that a field spells, if it's a decimal number that fits.
pub spec fn number_in(word: [u8]) -> Number? {
  if spells_decimal(word) and word.utf8() is some(text) { Number.read(text) } else { none }
}

spec fn begins_with(fields: [[u8]], keyword: [u8]) -> Bool {
  fields.size > 0 and fields[0] == keyword
}

spec fn has_keyword(fields: [[u8]]) -> Bool {
  begins_with(fields, "low:") or begins_with(fields, "high:") or begins_with(fields, "shift:")
}

// Where the tag is among the fields.
pub spec fn tag_index(fields: [[u8]]) -> Int {
  if has_keyword(fields) { 1 } else { 0 }
}

// A tag, a declared unit and two decimal numbers that fit, with or without `shift:` before them.
// After `low:` or `high:`, there's just one number.
pub spec fn is_valid(fields: [[u8]], units: Set<Text>) -> Bool {
  at = tag_index(fields)
  fields.size == (if begins_with(fields, "shift:") { 5 } else { 4 })
    and spells_name(fields[at])
    and (any unit in units { unit == fields[at + 1] })
    and number_in(fields[at + 2]) is not none
    and number_in(fields[fields.size - 1]) is not none
}

// Whether the fields say just this: any keyword, the tag, the unit, and then the numbers in order.
pub spec fn says(fields: [[u8]], tag: Text, unit: Text, setting: Setting) -> Bool {
  at = tag_index(fields)
  fields.size == (if setting is :shift(_, _) { 5 } else { 4 })
    and fields[at] == tag
    and fields[at + 1] == unit
    and match setting {
      :pair(low, high) => at == 0 and number_in(fields[2]) == low and number_in(fields[3]) == high
      :low(value) => fields[0] == "low:" and number_in(fields[3]) == value
      :high(value) => fields[0] == "high:" and number_in(fields[3]) == value
      :shift(low, high) =>
        fields[0] == "shift:" and number_in(fields[3]) == low and number_in(fields[4]) == high
    }
}

fn kind_of(fields: [Str]) -> Kind {
  match fields {
    ["low:", ..] => :low
    ["high:", ..] => :high
    ["shift:", ..] => :shift
    else => :pair
  }
}

pub fn parse(fields: [Str], units: Set<Text>) -> TagLine {
  claim succeeds == is_valid(fields, units)

  // It's taken as it was written.
  claim if succeeds { says(fields, result.tag, result.unit, result.setting) }

  kind = kind_of(fields)
  if fields.size != kind.field_count { fail LineError.field_count(kind, fields.size) }

  rest = if kind == :pair { fields } else { fields[1..] }
  (tag, unit) = (rest[0], rest[1])
  if not is_name(tag) { fail LineError.bad_tag(tag) }
  if not units.has(unit) { fail LineError.undeclared_unit(unit) }

  setting: Setting = match kind {
    :pair => :pair(read_number(rest[2]), read_number(rest[3]))
    :low => :low(read_number(rest[2]))
    :high => :high(read_number(rest[2]))
    :shift => :shift(read_number(rest[2]), read_number(rest[3]))
  }

  TagLine { tag, unit, setting }
}
