// Weights and money, which are exact decimals.

pub type Dollars = Decimal(2)
pub type PricePerPound = Dollars where 0.01 <= it <= 100, "Enter a price from $0.01 to $100."
