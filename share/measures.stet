// Weights and money, which are exact decimals.

pub type Dollars = Decimal(2)
pub type PricePerPound = Dollars where 0.01 <= it <= 100, "Enter a price from $0.01 to $100."

pub type Pounds = Decimal(2)
pub type Weight = Pounds where 2 <= it <= 60, "Enter a weight from 2 to 60 lb."

pub data WeightRange { lightest: Weight, heaviest: Weight }
  where lightest <= heaviest, "The lightest can't be more than the heaviest."

pub fn WeightRange.accepts(self, weight: Pounds) -> Bool {
  // The rules and the code both call this, so only this claim would notice a mistake in it.
  claim result == not (weight < @lightest or weight > @heaviest)

  @lightest <= weight <= @heaviest
}

// How far a weight is outside the range, or 0 if it's inside.
pub fn WeightRange.distance_to(self, weight: Pounds) -> Pounds {
  max(max(@lightest - weight, weight - @heaviest), 0)
}

pub fn WeightRange.stretched_to(self, weight: Weight) -> WeightRange {
  claim result.accepts(weight)
  claim if @accepts(weight) { result == self }

  // It loses nothing, and goes no further than it has to.
  claim result.lightest <= @lightest and result.heaviest >= @heaviest
  claim result.lightest == @lightest or result.lightest == weight
  claim result.heaviest == @heaviest or result.heaviest == weight

  WeightRange { lightest: min(@lightest, weight), heaviest: max(@heaviest, weight) }
}

pub fn price_of(weight: Weight, price_per_pound: PricePerPound) -> Dollars {
  // This is in ten-thousandths of a dollar. The price is the nearest cent, and a half rounds up.
  spec exact = weight.units * price_per_pound.units
  claim exact - 50 < result.units * 100 <= exact + 50

  // The shop never gives a bird away.
  claim result > 0

  Dollars.units((weight.units * price_per_pound.units + 50) / 100)
}

expect price_of(14.2, 4.25) == 60.35
expect price_of(12.34, 4.25) == 52.45  // 52.445
expect price_of(12.33, 4.25) == 52.40  // 52.4025

// What an order pays for each pound of its next bird. It's `promised` a price by a release.
pub fn next_price_per_pound(in_shop: PricePerPound, promised: PricePerPound?) -> PricePerPound {
  claim result == in_shop or result == promised
  claim result <= in_shop and if promised is some(most) { result <= most }

  min(in_shop, promised else return in_shop)
}
