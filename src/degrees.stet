// Coordinates, as decimal text and as whole numbers of precision steps.
//
// This is the only place where anything is rounded. It works on the digits as they were written,
// since a float would add an error of its own before the rounding.
part proofs/degrees

// How many decimal places of a degree are kept. With more than 16, the distance from one side of
// the map to the other wouldn't fit in 64 bits.
pub type Precision = Int where 0 <= it <= 16

// A coordinate, counted in precision steps. The range is 180 degrees at the finest precision.
pub type Steps = Int where -1_800_000_000_000_000_000 <= it <= 1_800_000_000_000_000_000

pub table Axis | max_degrees: Int {
  latitude     | 90
  longitude    | 180
}

pub type Problem = not_a_number | out_of_range

// Returns whether a coordinate is on the map.
pub fn is_in_range(steps: Int, axis: Axis, precision: Precision) -> Bool {
  claim result == (steps.abs() <= edge_of_map(axis) * ten_to(precision))

  limit = axis.max_degrees * power_of_ten(precision)
  -limit <= steps <= limit
}

// Reads a number of degrees, such as -33.8568, and rounds it to the nearest step. A tie goes away
// from zero.
pub fn parse(text: [u8], axis: Axis, precision: Precision) -> Steps fails Problem {
  // It accepts just the decimal numbers that are on the map before they're rounded.
  claim succeeds == is_coordinate(text, axis)
  claim if succeeds { is_in_range(result, axis, precision) }
  claim if succeeds { is_within_half_a_step(result, text, precision) }
  claim if succeeds { is_rounded(result, text, precision) }

  is_negative = text.starts_with("-")
  unsigned = if is_negative or text.starts_with("+") { text[1..] } else { text }
  (whole, after_point) = unsigned.cut('.')
  fraction = after_point else "0".bytes
  if not (is_digits(whole) and is_digits(fraction)) { fail :not_a_number }

  prove whole == whole_part(text) and fraction == fraction_part(text)
  proof digits_are_bounded(fraction)
  proof only_zeros_make_zero(fraction)
  degrees = whole.parse_digits_max(10, axis.max_degrees) else fail :out_of_range
  if degrees == axis.max_degrees and fraction.any(digit => digit != '0') { fail :out_of_range }

  steps = degrees * power_of_ten(precision) + round_fraction(fraction, precision)
  if is_negative { -steps } else { steps }
}

// Writes a coordinate in degrees, with as many decimal places as its precision.
pub fn format(steps: Steps, precision: Precision) -> Text {
  claim is_exactly(steps, result, precision)

  scale = power_of_ten(precision)
  sign = if steps < 0 { "-" } else { "" }
  whole = "{steps.abs() / scale}"
  proof number_reads_back(steps.abs() / scale, 0)
  if precision == 0 {
    proof parts_of_text(sign, whole, [])
    return sign + whole
  }

  fraction = (steps.abs() % scale).zero_pad(precision)
  proof number_reads_back(steps.abs() % scale, precision)
  proof decimal_fits(steps.abs() % scale, precision)
  proof parts_of_text(sign, whole, fraction)
  "{sign}{whole}.{fraction}"
}

// A coordinate that's written out reads back as the same number of steps.
pub proof fn reads_back(steps: Steps, axis: Axis, precision: Precision) {
  require is_in_range(steps, axis, precision)

  claim parse(format(steps, precision), axis, precision) == steps
}

// The exact text of a place on the map is one that `parse` accepts, with no spaces around it.
pub proof fn exact_text_is_coordinate(steps: Steps, text: [u8], axis: Axis, precision: Precision) {
  require is_in_range(steps, axis, precision), is_exactly(steps, text, precision)

  claim is_coordinate(text, axis)
  claim text.trim() == text
}

// A coordinate has no line break or other byte below a space.
pub proof fn coordinate_is_printable(text: [u8], axis: Axis) {
  require is_coordinate(text, axis)

  claim every byte in text { byte >= ' ' }
}

// Rounding doesn't move a text that's already on a step.
pub proof fn exact_text_is_not_moved(steps: Int, rounded: Int, text: [u8], precision: Precision) {
  require is_exactly(steps, text, precision), is_within_half_a_step(rounded, text, precision)

  claim rounded == steps
}

// A text can be rounded in only one way.
pub proof fn rounding_is_unique(a: Int, b: Int, text: [u8], precision: Precision) {
  require is_rounded(a, text, precision), is_rounded(b, text, precision)

  claim a == b
}

// Writing a rounded coordinate out adds nothing to its error.
pub proof fn exact_text_is_as_near(steps: Int, written: [u8], text: [u8], precision: Precision) {
  require is_exactly(steps, written, precision), is_within_half_a_step(steps, text, precision)

  claim are_within_half_a_step(written, text, precision)
}

fn is_digits(text: [u8]) -> Bool {
  claim result == (text.size > 0 and all_digits(text))

  text.size > 0 and text.all(byte => byte.is_digit())
}

// Returns the number of steps that's nearest to the fraction with these digits.
fn round_fraction(digits: [u8], precision: Precision) -> Int {
  proved require digits.size > 0 and all_digits(digits)

  claim 0 <= result <= ten_to(precision)
  claim 2 * (result * ten_to(digits.size) - value(digits) * ten_to(precision)).abs()
    <= ten_to(digits.size)

  // A tie goes up.
  claim 2 * (value(digits) * ten_to(precision) - result * ten_to(digits.size)) < ten_to(digits.size)

  if digits.size <= precision {
    proof digits_are_bounded(digits)
    proof power_of_sum(10, digits.size, precision - digits.size)
    return number_of(digits) * power_of_ten(precision - digits.size)
  }

  kept = digits[..precision]
  dropped = digits[precision..]
  proof digits_split(digits, precision)
  proof digits_are_bounded(kept)
  proof first_digit_decides_half(dropped)
  proof power_of_sum(10, kept.size, dropped.size)
  number_of(kept) + if dropped[0] >= '5' { 1 } else { 0 }
}

// Returns the number that a few digits spell, which is 0 if there are none.
fn number_of(digits: [u8]) -> Int {
  proved require digits.size <= 16 and all_digits(digits)

  claim result == value(digits)

  if digits.is_empty() {
    0
  } else {
    digits.parse_digits(10) else panic("16 digits fit in an Int")
  }
}

fn power_of_ten(places: Precision) -> Int {
  claim result == ten_to(places)
  claim 1 <= result <= 10_000_000_000_000_000

  Int(10).pow(places)
}

// ## What a text means
// A decimal text stands for exactly `numerator(text) / denominator(text)` degrees.

pub spec fn is_coordinate(text: [u8], axis: Axis) -> Bool {
  is_decimal(text) and magnitude(text) <= edge_of_map(axis) * denominator(text)
}

pub spec fn is_within_half_a_step(steps: Int, text: [u8], precision: Int) -> Bool {
  is_decimal(text) and 2 * error(steps, text, precision).abs() <= denominator(text)
}

// The nearest step, or in a tie the one that's further from zero.
pub spec fn is_rounded(steps: Int, text: [u8], precision: Int) -> Bool {
  toward_zero = if numerator(text) < 0 {
    error(steps, text, precision)
  } else {
    -error(steps, text, precision)
  }

  is_within_half_a_step(steps, text, precision) and 2 * toward_zero < denominator(text)
}

pub spec fn is_exactly(steps: Int, text: [u8], precision: Int) -> Bool {
  is_decimal(text) and error(steps, text, precision) == 0
}

// Whether two texts differ by at most half a step, with both sides multiplied out.
pub spec fn are_within_half_a_step(a: [u8], b: [u8], precision: Int) -> Bool {
  difference = numerator(a) * denominator(b) - numerator(b) * denominator(a)
  is_decimal(a)
    and is_decimal(b)
    and 2 * difference.abs() * ten_to(precision) <= denominator(a) * denominator(b)
}

// This repeats Axis's column on purpose, so that a slip in that table breaks a proof.
spec fn edge_of_map(axis: Axis) -> Int {
  match axis {
    :latitude => 90
    :longitude => 180
  }
}

spec fn ten_to(places: Int) -> Int { Int(10).power(places) }
spec fn value(digits: [u8]) -> Int { value_of_digits(digits, 10) }

spec fn all_digits(text: [u8]) -> Bool {
  every byte in text { '0' <= byte <= '9' }
}

spec fn without_sign(text: [u8]) -> [u8] {
  if text.size > 0 and (text[0] == '-' or text[0] == '+') { text[1..] } else { text }
}

spec fn whole_part(text: [u8]) -> [u8] { without_sign(text).cut('.').0 }
spec fn fraction_part(text: [u8]) -> [u8] { without_sign(text).cut('.').1 else ['0'] }

spec fn is_decimal(text: [u8]) -> Bool {
  whole_part(text).size > 0
    and all_digits(whole_part(text))
    and fraction_part(text).size > 0
    and all_digits(fraction_part(text))
}

spec fn denominator(text: [u8]) -> Int { ten_to(fraction_part(text).size) }

spec fn magnitude(text: [u8]) -> Int {
  value(whole_part(text)) * denominator(text) + value(fraction_part(text))
}

spec fn numerator(text: [u8]) -> Int {
  if text.size > 0 and text[0] == '-' { -magnitude(text) } else { magnitude(text) }
}

// How many steps a coordinate is from the text's exact value, times the text's denominator.
spec fn error(steps: Int, text: [u8], precision: Int) -> Int {
  steps * denominator(text) - numerator(text) * ten_to(precision)
}
