// Numbers of lines and columns, such as 3, 3' and 3''.

// A number without primes is a true one, counted from the start. Numbers with the same count of
// primes form a part: their distances from each other are known, but not from anything else.
pub data Number { primes: Size = 0, value: Int }

Number is Ordered

pub spec fn is_before(a: Number, b: Number) -> Bool {
  a.primes < b.primes or (a.primes == b.primes and a.value < b.value)
}

pub spec fn are_rising(column: [Number]) -> Bool {
  every i in 0..column.size {
    every j in 0..i { is_before(column[j], column[i]) }
  }
}

pub spec fn are_distinct(column: [Number]) -> Bool {
  every i in 0..column.size {
    every j in 0..i { column[j] != column[i] }
  }
}

// Counts from the input are checked against this, so that adding them up can't overflow.
pub type Count = Int where 1 <= it <= 999_999_999

pub fn parse_count(digits: Str) -> Count? { Count.of(try digits.parse_digits(10)) }

// Replaces the marks that word processors put in place of a typed prime.
pub fn with_typed_primes(text: Str) -> Text {
  text.replace("\u{2033}", "''").replace("′", "'").replace("’", "'")
}

pub fn parse(text: Str) -> Number? {
  typed = with_typed_primes(text)
  (digits, _) = typed.cut('\'')
  primes = typed[digits.size..]
  if not primes.bytes.all(byte => byte == '\'') { return none }
  Number { primes: primes.size, value: try parse_count(digits) }
}

pub fn Number.label(self) -> Text {
  claim result == @written()

  "{@value}" + "'".repeat(@primes)
}

pub spec fn Number.written(self) -> [u8] { signed_decimal(@value) + repeated_byte('\'', @primes) }

expect parse("12") == Number { value: 12 }
expect parse("3\u{2033}") == Number { primes: 2, value: 3 }
expect parse(each("", "'", "0", "-1", "3a", "3'4", "1000000000")) is none

test "a label reads back as its number" (primes: u8, value: Count) {
  number = Number { primes, value }
  expect parse(number.label()) == number
}
