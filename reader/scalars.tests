test "numbers are recognized" {
  expect is_number(each("7", "-1.5", "1.", "1e-9", "1.0E10", "0x1f", "12n", "1_000", "NaN", "+Inf"))
}

test "versions, dates and ranges aren't numbers" {
  expect not is_number(each("", "-", "0x", "1.2.3", "2027-01-08", "1..5", "5s", "1e", "_1", "1é"))
}

expect to_int("-7") == -7 and to_int("0x1f") == 31 and to_int("1_000L") == 1000
expect to_int("-0x8000000000000000") == Int.min_value()
expect to_int("1.5") is none and to_int("7 dwarfs") is none
expect to_int("9223372036854775808") is none and to_int("0xffffffffffffffff") is none
expect to_float("1.5f") == 1.5 and to_float("2e3") == 2000.0 and to_float("1.") == 1.0
expect to_float("-Infinity") == -F64.infinity() and to_float("0x10") == 16.0
expect to_float("NaN") is some(number) and number.is_nan()

expect boolean("True") == true and boolean("false") == false and boolean("yes") is none
expect is_null("None") and is_null("<nil>") and not is_null("none of them")

expect unquote(`b'a\'b\\n\n'`, true) == "a'b\\n\n"
expect unquote(`"\x41\u00e9\u{1f600}\ud83d\ude00\U0001f600"`, true) == "Aé😀😀😀"
expect unquote(`"\xe9 C:\dir \ud83d \u{"`, true) == `\xe9 C:\dir \ud83d \u{`
expect unquote(`"cut \`, false) == `cut \`
expect unquote(`"a\r\tb \u0041\u0042"`, true) == "a\r\tb AB"
