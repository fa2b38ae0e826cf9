// Asking a customer for a little more room.
import ./measures { Pounds, WeightRange }

pub type Direction = heavier | lighter

pub type Amount = Pounds
  where 0.5 <= it <= 4 and it.units % 50 == 0, "Choose from 0.5 to 4 lb, in half pounds."

// What a butcher chooses to ask for.
pub data Room { direction: Direction, amount: Amount }

pub fn Room.widen(self, range: WeightRange) -> WeightRange {
  match @direction {
    :heavier => WeightRange { ..range, heaviest: min(range.heaviest + @amount, 60) }
    :lighter => WeightRange { ..range, lightest: max(range.lightest - @amount, 2) }
  }
}
