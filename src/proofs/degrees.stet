// Lemmas about strings of decimal digits.
part of degrees

proof fn digits_are_bounded(digits: [u8]) {
  require all_digits(digits)

  claim value(digits) < ten_to(digits.size)

  if digits.size > 0 { digits_are_bounded(digits[..digits.size - 1]) }
}

proof fn only_zeros_make_zero(digits: [u8]) {
  require all_digits(digits)

  claim (value(digits) == 0) == every digit in digits { digit == '0' }

  if digits.size > 0 { only_zeros_make_zero(digits[..digits.size - 1]) }
}

proof fn digits_split(digits: [u8], at: Int) {
  require 0 <= at <= digits.size

  claim value(digits) == value(digits[..at]) * ten_to(digits.size - at) + value(digits[at..])

  if at < digits.size { digits_split(digits[..digits.size - 1], at) }
}

proof fn first_digit_decides_half(digits: [u8]) {
  require digits.size > 0, all_digits(digits)

  claim (digits[0] >= '5') == (2 * value(digits) >= ten_to(digits.size))

  if digits.size > 1 { first_digit_decides_half(digits[..digits.size - 1]) }
}

proof fn decimal_fits(n: Int, places: Int) {
  require places >= 1, 0 <= n < ten_to(places)

  claim decimal(n).size <= places

  if n >= 10 { decimal_fits(n / 10, places - 1) }
}

proof fn parts_of_text(sign: [u8], whole: [u8], fraction: [u8]) {
  require sign == "" or sign == "-", whole.size > 0, all_digits(whole)

  claim whole_part(sign + whole) == whole and fraction_part(sign + whole) == ['0']
  claim whole_part(sign + whole + ['.'] + fraction) == whole
  claim fraction_part(sign + whole + ['.'] + fraction) == fraction
}
