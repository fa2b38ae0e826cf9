// A bar for each whole pound, which shows how many birds there are of that size.
import ../../src/birds { BirdStatus, ListedBird }

data Bar { key pound: Int, statuses: List<BirdStatus> }

fn bars_of(stock: [ListedBird]) -> List<Bar> {
  pounds = stock.map(whole_pounds)
  (some(lightest), some(heaviest)) = (pounds.min(), pounds.max()) else return []
  var bars = List<Bar>()
  for pound in lightest..=heaviest {
    statuses = stock.filter(bird => whole_pounds(bird) == pound).map(bird => bird.status)
    bars.push(Bar { pound, statuses })
  }

  bars
}

fn whole_pounds(bird: ListedBird) -> Int { bird.weight.to_int(:down) }

pub view WeightChart(stock: List<ListedBird>) {
  live bars = bars_of(stock)

  tallest = @bars.map(bar => bar.statuses.size).max() else return

  <figure class="stack">
    <figcaption class="row">
      <h2>"Birds by the pound"</h2>
      <ul class="legend row end">
        for status in BirdStatus.all {
          <li>
            <i class={status.name}></i>"{stock.count(it => it.status == status)} {status.name}"
          </li>
        }
      </ul>
    </figcaption>
    <ol class="bars">
      for bar in @bars { <Column bar={bar} tallest={tallest}/> }
    </ol>
  </figure>
}

view Column(bar: Bar, tallest: Int) {
  <li>
    <span class="pound">{bar.pound}</span>
    for status in BirdStatus.all if bar.statuses.has(status) {
      count = bar.statuses.count(it => it == status)
      <i
        class={status.name}
        role="img"
        aria-label="{count} {status.name}"
        style.height="{6.0 * F64(count) / F64(tallest)}rem"
      ></i>
    }
    if not bar.statuses.is_empty() { <small class="count">{bar.statuses.size}</small> }
  </li>
}
