test "Code 128 packs only an even number of digits" {
  expect ["A", "PJJ123C", "123456", "12345"].map(content => Int(code128(content).bars))
    == [46, 112, 68, 90]
}

expect code128("") fails Unencodable.empty
expect code128(each("é", "a\tb", "\x7f")) fails Unencodable.not_ascii

expect ean13(each("4006381333931", "9780306406157", "0036000291452")).bars == 95
expect ean13("") fails Unencodable.empty
expect ean13(each("036000291452", "400638133393x", "4.00638E+12")) fails Unencodable.not_13_digits

test "any one wrong digit in an EAN-13 is caught" {
  var digits = copy "4006381333931".bytes
  at = each(0..13)
  digits[at] = '0' + u8((Int(digits[at] - '0') + each(1..10)) % 10)
  expect ean13(digits.utf8_lossy()) fails Unencodable.wrong_check_digit
}
