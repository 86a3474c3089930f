// How long a barcode is, and how much blank margin it needs. Both are counted in narrow bars.

pub data Symbol { bars: Size, margin_before: Size, margin_after: Size }

// Neither standard asks for a margin above and below, but SPEC.md says "around".
pub const margin_above_and_below = 2

pub table Unencodable | message: Str {
  empty               | "has nothing to encode"
  not_ascii           | "can hold only printable ASCII"
  not_13_digits       | "needs exactly 13 digits"
  wrong_check_digit   | "has the wrong check digit"
}

pub spec fn fits_code128(content: [u8]) -> Bool {
  content.size > 0 and every byte in content { 32 <= byte <= 126 }
}

// A start character, the data and a check character are 11 bars each, and the stop is 13.
pub spec fn code128_bars(content: [u8]) -> Int {
  is_set_c = content.size % 2 == 0 and are_digits(content)
  11 + 11 * (if is_set_c { content.size / 2 } else { content.size }) + 11 + 13
}

// The last digit makes the others up to a multiple of ten, with every second one counted thrice.
pub spec fn is_ean13(content: [u8]) -> Bool {
  content.size == 13
    and are_digits(content)
    and content[12] - '0' == (10 - weighted_total(content[..12]) % 10) % 10
}

spec fn are_digits(content: [u8]) -> Bool {
  every byte in content { '0' <= byte <= '9' }
}

spec fn weighted_total(digits: [u8]) -> Int {
  last = digits.last() else return 0
  weighted_total(digits[..digits.size - 1])
    + (last - '0') * if digits.size % 2 == 0 { 3 } else { 1 }
}

// An even number of digits is packed in pairs (code set C). Anything else is in code set B.
pub fn code128(content: Str) -> Symbol {
  claim succeeds == fits_code128(content)
  claim if succeeds { result.bars == code128_bars(content) }
  claim if succeeds { result.margin_before == 10 and result.margin_after == 10 }

  if content.is_empty() { fail Unencodable.empty }
  if not content.bytes.all(byte => byte is ' '..='~') { fail Unencodable.not_ascii }
  is_paired = content.size % 2 == 0 and content.bytes.all(byte => byte.is_digit())
  characters = if is_paired { content.size / 2 } else { content.size }

  // The start and check characters are 11 wide, like the others, and the stop is 13.
  Symbol { bars: 11 * (characters + 2) + 13, margin_before: 10, margin_after: 10 }
}

// Twelve digits aren't completed with a check digit, since they may be 13 that lost a leading zero.
pub fn ean13(content: Str) -> Symbol {
  claim succeeds == is_ean13(content)
  claim if succeeds {
    result == Symbol { bars: 95, margin_before: 11, margin_after: 7 }
  }

  if content.is_empty() { fail Unencodable.empty }
  if content.size != 13 { fail Unencodable.not_13_digits }
  var total = 0
  for at, byte in content.bytes {
    invariant are_digits(content.bytes[..at]) and total == weighted_total(content.bytes[..at])

    digit = byte.to_digit(10) else fail Unencodable.not_13_digits
    total += Int(digit) * if at % 2 == 0 { 1 } else { 3 }
  }

  if total % 10 != 0 { fail Unencodable.wrong_check_digit }
  Symbol { bars: 95, margin_before: 11, margin_after: 7 }
}
