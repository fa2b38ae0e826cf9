// Asking a customer for a little more room.
import ./measures { Pounds, price_of, PricePerPound, WeightRange }
import ./wording

pub type Direction = heavier | lighter

pub type Amount = Pounds
  where 0.5 <= it <= 4 and it.units % 50 == 0, "Choose from 0.5 to 4 lb, in half pounds."

// What a butcher chooses to ask for.
pub data Room { direction: Direction, amount: Amount }

pub fn Room.widen(self, range: WeightRange) -> WeightRange {
  // It loses nothing, and moves one end by the whole amount unless that would pass 2 or 60 lb.
  claim result.lightest <= range.lightest and result.heaviest >= range.heaviest
  spec down = range.lightest - result.lightest
  spec up = result.heaviest - range.heaviest
  claim if @direction == :heavier {
    down == 0 and up <= @amount and (up == @amount or result.heaviest == 60)
  } else {
    up == 0 and down <= @amount and (down == @amount or result.lightest == 2)
  }

  match @direction {
    :heavier => WeightRange { ..range, heaviest: min(range.heaviest + @amount, 60) }
    :lighter => WeightRange { ..range, lightest: max(range.lightest - @amount, 2) }
  }
}

pub type Answerer = customer | shop
pub type Ending = yes(Answerer) | no(Answerer) | range_changed | bird_confirmed | canceled

// Whether an order that had `range` would take `wider`. It's open until it has an ending.
//
// Every field is sent to the customer, so nothing of a bird or of anyone else belongs here.
pub data Question { range: WeightRange, wider: WeightRange, ending: Ending? = none }

pub fn is_open(question: Question?) -> Bool { question is some(it) and it.ending is none }

// What an order had when it was asked, for as long as its `range` is the one that it said yes to.
pub fn first_range(range: WeightRange, question: Question?) -> WeightRange? {
  // The proposal and its claims both call this, so only this claim would notice a mistake in it.
  spec is_yes = question?.ending is some(:yes(:customer) | :yes(:shop))
  claim result == if is_yes and question?.wider == range { question?.range } else { none }

  asked = try question
  if asked.ending is some(:yes(_)) and asked.wider == range { asked.range } else { none }
}

// A range is a piece of its own, so that the page can keep it on one line.
pub data Piece { text: Text, is_range: Bool = false }

// What the customer reads, on their page and in their mail. `per_pound` is their order's price.
pub fn Question.paragraphs(self, per_pound: PricePerPound) -> List<List<Piece>> {
  most = wording.money(price_of(@wider.heaviest, per_pound))
  asking: List<Piece> = [
    Piece { text: "You asked for " },
    Piece { text: wording.range(@range), is_range: true },
    Piece { text: ". Could you take " },
    Piece { text: wording.range(@wider), is_range: true },
    Piece { text: "? At your price today, that would cost up to {most}." },
  ]

  caution = "Neither answer promises you a bird, and you keep your place in the queue either way."
  [asking, [Piece { text: caution }]]
}
