// The values that requests carry. Their ranges are tested once, as they're read.
import time { Date }
import server/owned

// A list's `after` and `limit`, from the query string.
pub type Paging = owned.Wanted<100>

// An amount in the manufacturer's one currency.
pub type Money = Decimal(2)

// The bounds on a price and a quantity are generous, and keep a whole claim's total in range.
pub type Price = Money where 0 <= it <= 1_000_000
pub type Units = Int where 0 <= it <= 10_000_000
pub type Quantity = Units where it >= 1

pub type Name = Text where 1 <= it.char_count() <= 200

// A SKU, a customer's code or a document's reference. Codes are compared exactly, so they can't
// have characters that nobody could see.
pub type Code = Text
  where is_code(it), "must be 1 to 64 printable ASCII characters, with no space at either end"

fn is_code(text: Str) -> Bool {
  1 <= text.size <= 64 and text.trim() == text and text.bytes.all(byte => ' ' <= byte <= '~')
}

expect is_code("NM-B 12/2")
expect not is_code(each("", " a", "a ", "a\tb", "é", "x".repeat(65)))

// Returns the last day that has begun anywhere. The furthest place is 14 hours ahead of UTC.
pub fn latest_day() -> Date { time.date(Clock.now() + 14h) }
