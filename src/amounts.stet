// Money, weight and quantities, which are all exact.

pub type Money = Decimal(2)
pub type Kilograms = Decimal(3)

// The most lines on an invoice or a declaration. With the limits below, it keeps every total within
// 15 digits, which a client that reads JSON numbers as floats still gets exactly.
pub const max_lines = 999

pub type Amount = Money where 0 <= it <= 9_999_999_999.99
pub type Weight = Kilograms where 0 <= it <= 999_999_999.999
pub type Quantity = Int where 1 <= it <= 999_999_999

pub type Currency = Text
  where it.size == 3 and it.bytes.all(letter => letter is 'A'..='Z'),
    "must be three capital letters, such as USD"
