// The fields for a range of weights, with what such a bird would feed and cost.
import editing { Draft }
import widgets/range_slider
import ../../share/measures { Pounds, price_of, PricePerPound, Weight, WeightRange }
import ../../share/wording
import ./layout { Field }

// The slider covers the usual sizes, in whole pounds. Any other weight can be typed.
const slider_min = 6
const slider_max = 32

const pounds_per_guest: Pounds = 1.25

pub view RangeFields(edit range: Draft<WeightRange>, price_per_pound: PricePerPound) {
  var thumbs = range_slider.Range { low: slider_min, high: slider_max }
  var thumbs_before = @thumbs  // The slider doesn't say which thumb has moved.
  live chosen = @range.value()

  task follow_fields {
    restart on @chosen

    if @chosen is some(chosen) {
      @thumbs = range_slider.Range { low: notch(chosen.lightest), high: notch(chosen.heaviest) }
      @thumbs_before = @thumbs
    }
  }

  // A thumb that hasn't moved leaves its field alone, since that may hold anything.
  fn follow_slider() {
    if @thumbs.low != @thumbs_before.low { @range.lightest.set(weight_at(@thumbs.low)) }
    if @thumbs.high != @thumbs_before.high { @range.heaviest.set(weight_at(@thumbs.high)) }
    @thumbs_before = @thumbs
  }

  <div class="pair">
    <Field label="Lightest (lb)" inputmode="decimal" value={edit @range.lightest} required/>
    <Field label="Heaviest (lb)" inputmode="decimal" value={edit @range.heaviest} required/>
  </div>
  <range_slider.Slider
    aria-label="Weight in pounds"
    min={slider_min}
    max={slider_max}
    value={edit @thumbs}
    on.input={follow_slider()}
  />
  if @chosen is some(chosen) {
    <p class="estimate">
      <strong>"Feeds about {guests(chosen)}, for {estimate(chosen, price_per_pound)}."</strong>
      <small>
        if chosen.heaviest - chosen.lightest < 2 {
          "That's a narrow range, and there may be no bird that fits it."
        } else {
          "The wider the range, the better the chance of a bird."
        }
      </small>
    </p>
  }
}

pub fn estimate(range: WeightRange, price_per_pound: PricePerPound) -> Text {
  least = price_of(range.lightest, price_per_pound)
  most = price_of(range.heaviest, price_per_pound)
  "{wording.money(least)} to {wording.money(most)}"
}

fn guests(range: WeightRange) -> Text {
  fewest = range.lightest.units / pounds_per_guest.units
  most = range.heaviest.units / pounds_per_guest.units
  if fewest == most { "{most}" } else { "{fewest} to {most}" }
}

fn notch(weight: Weight) -> Int { weight.to_int(:half_up).clamp(slider_min, slider_max) }
fn weight_at(position: Int) -> Weight { Pounds.units(position * 100) }
