// Turns a generated test's small numbers into weights.
import ../../share/measures { Pounds, Weight, WeightRange }
import ../plain_book { Span }
import ./samples { between }

// There are only a few, so that ties and shortages are common.
pub type WeightStep = Int where 0 <= it <= 5

// Step 0 is 10 lb, and each is half a pound. A sum of steps may go past either end of a WeightStep.
pub fn weight_at(step: Int) -> Weight { pounds(1000 + step * 50) }

pub fn pounds(hundredths: Int) -> Weight { Pounds.units(hundredths) }

pub fn range_of(span: Span) -> WeightRange { between(pounds(span.low), pounds(span.high)) }
