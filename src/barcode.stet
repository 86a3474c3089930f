// How long a barcode is, and how much blank margin it needs. Both are counted in narrow bars.

pub data Symbol { bars: Size, margin_before: Size, margin_after: Size }

// Neither standard asks for a margin above and below. See NOTES.md.
pub const margin_above_and_below = 2

pub table Unencodable | message: Str {
  empty               | "has nothing to encode"
  not_ascii           | "can hold only printable ASCII"
  not_13_digits       | "needs exactly 13 digits"
  wrong_check_digit   | "has the wrong check digit"
}

// An even number of digits is packed in pairs (code set C). Anything else is in code set B.
pub fn code128(content: Str) -> Symbol {
  claim if succeeds { result.margin_before == 10 and result.margin_after == 10 }

  if content.is_empty() { fail Unencodable.empty }
  if not content.bytes.all(byte => byte is ' '..='~') { fail Unencodable.not_ascii }
  is_paired = content.size % 2 == 0 and content.bytes.all(byte => byte.is_digit())
  characters = if is_paired { content.size / 2 } else { content.size }

  // The start and check characters are 11 wide, like the others, and the stop is 13.
  Symbol { bars: 11 * (characters + 2) + 13, margin_before: 10, margin_after: 10 }
}

// Twelve digits aren't completed with a check digit, since they may be 13 that lost a leading zero.
pub fn ean13(content: Str) -> Symbol {
  claim if succeeds {
    result == Symbol { bars: 95, margin_before: 11, margin_after: 7 }
  }

  if content.is_empty() { fail Unencodable.empty }
  if content.size != 13 { fail Unencodable.not_13_digits }
  var total = 0
  for at, byte in content.bytes {
    digit = byte.to_digit(10) else fail Unencodable.not_13_digits
    total += Int(digit) * if at % 2 == 0 { 1 } else { 3 }
  }

  if total % 10 != 0 { fail Unencodable.wrong_check_digit }
  Symbol { bars: 95, margin_before: 11, margin_after: 7 }
}
