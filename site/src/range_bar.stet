// Draws an order's range as a band, and birds as dots, on a scale that all the rows share.
import ../../share/measures { Pounds, WeightRange }
import ../../share/wording

pub data Scale { from: Pounds, to: Pounds } where from < to

// Leaves a pound of room at each end.
pub fn Scale.covering(weights: [Pounds]) -> Scale {
  Scale { from: (weights.min() else 0) - 1, to: (weights.max() else 0) + 1 }
}

fn Scale.percent_of(self, length: Pounds) -> F64 {
  F64(length.units * 1000 / (@to - @from).units) / 10.0
}

pub view RangeBar(range: WeightRange, birds: List<Pounds>, scale: Scale) {
  <span class="range-bar">
    <span class="words">{wording.range(range)}</span>
    <span class="track" aria-hidden="true">
      <i
        class="band"
        style.left="{scale.percent_of(range.lightest - scale.from)}%"
        style.width="{scale.percent_of(range.heaviest - range.lightest)}%"
      ></i>
      for i, weight in birds key i {
        <i
          class="dot"
          class.outside={not range.accepts(weight)}
          style.left="{scale.percent_of(weight - scale.from)}%"
        ></i>
      }
    </span>
  </span>
}
