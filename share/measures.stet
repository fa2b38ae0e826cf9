// Weights and money, which are exact decimals.

pub type Dollars = Decimal(2)
pub type PricePerPound = Dollars where 0.01 <= it <= 100, "Enter a price from $0.01 to $100."

pub type Pounds = Decimal(2)
pub type Weight = Pounds where 2 <= it <= 60, "Enter a weight from 2 to 60 lb."

pub data WeightRange { lightest: Weight, heaviest: Weight }
  where lightest <= heaviest, "The lightest can't be more than the heaviest."

pub fn WeightRange.accepts(self, weight: Pounds) -> Bool {
  // The rules and the code both call this, so only this claim would notice a mistake in it.
  claim result == not (weight < @lightest or weight > @heaviest)

  @lightest <= weight <= @heaviest
}
