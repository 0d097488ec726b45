// Amounts of money, for both the server and the page.

pub type Money = Decimal(2)
pub type Price = Money where 0 <= it <= 1_000_000, "Enter a price from 0 to 1,000,000."

// The page can't call a method of the server's, such as `Plan.is_free`, so both sides use this.
pub fn is_free(price: Price) -> Bool { price == 0 }
