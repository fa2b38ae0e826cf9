// The matching screen's two tables.
import calls
import extra/data_table { column, DataTable }
import ../../share/measures { WeightRange }
import ../../share/room
import ../../share/wording
import ../../src/board { LeftOver, Offer, Proposed }
import ../../src/sales { Pairing }
import ./order_cells { customer_column, CustomerCell }
import ./pick_dialog { Picking }
import ./range_bar { RangeBar, Scale }

pub fn pairing_of(row: Proposed) -> Pairing { Pairing { order_id: row.order.id, offer: row.offer } }

pub view ProposedTable(rows: List<Proposed>, scale: Scale, on.pick: Picking) {
  live columns = [
    customer_column("order.details"),
    column("order.details.range", "Asked for", has_data: false),
    column("offer.tag", "Bird"),
    column("offer.weight", "Weight"),
    column("offer.price", "Price"),
    data_table.actions_column("Actions", width: 176),
  ]
  live table = data_table.table(rows, row => row.order.id, @columns)

  <DataTable
    table={@table}
    label="Proposed birds"
    empty="There's nothing to confirm. Birds that suit an order will appear here."
  >
    view cell(row, field) {
      match field {
        "order.details.name" => <CustomerCell order={row.order}/>
        "order.details.range" => <RangeBar
          range={row.order.details.range}
          birds={[row.offer.weight]}
          scale={scale}
        />
        "offer.tag" => <ProposedBird row={row}/>
        "offer.weight" => "{wording.weight(row.offer.weight)}"
        "offer.price" => "{wording.money(row.offer.price)}"
        else => <span class="row-buttons">
          <button
            class="small ghost"
            aria-label="Swap the bird for {row.order.details.name}"
            on.click={on.pick(Picking { order: row.order })}
          >
            "Swap"
          </button>
          <ConfirmButton row={row}/>
        </span>
      }
    }
  </DataTable>
}

view ProposedBird(row: Proposed) {
  first_range = room.first_range(row.order.details.range, row.order.question)

  <span class="tag">{row.offer.tag}</span>
  if first_range is some(first) and not first.accepts(row.offer.weight) {
    <small class="extra-room">
      <span class="badge warning">"extra room"</span>
      <span class="muted one-line">" first range {wording.range(first)}"</span>
    </small>
  }
}

view ConfirmButton(row: Proposed) {
  live pairings: List<Pairing> = [pairing_of(row)]
  live decision = calls.deciding_on(@pairings)

  <button
    class="small"
    aria-label="Confirm {row.offer.tag} for {row.order.details.name}"
    on.click={await Server.sales.confirm(@decision.seen)}
  >
    "Confirm"
  </button>
}

pub view LeftOverTable(rows: List<LeftOver>, scale: Scale, on.pick: Picking) {
  live columns = [
    customer_column("order.details"),
    column("order.details.range", "Asked for", has_data: false),
    column("lighter", "Nearest lighter", has_data: false),
    column("heavier", "Nearest heavier", has_data: false),
  ]
  live table = data_table.table(rows, row => row.order.id, @columns)

  if not rows.is_empty() {
    <p class="muted hint">
      "Call each customer about the nearest spare birds, and press the one that they'll take."
    </p>
  }
  <DataTable table={@table} label="Orders left over" empty="Nobody is left over.">
    view cell(row, field) {
      range = row.order.details.range
      match field {
        "order.details.name" => <CustomerCell order={row.order}/>
        "lighter" => <Nearest
          offer={row.lighter}
          range={range}
          on.pick={on.pick(Picking { order: row.order, tag: value })}
        />
        "heavier" => <Nearest
          offer={row.heavier}
          range={range}
          on.pick={on.pick(Picking { order: row.order, tag: value })}
        />
        else => <RangeBar
          range={range}
          birds={[row.lighter?.weight, row.heavier?.weight].filter_map(it => it)}
          scale={scale}
        />
      }
    }
  </DataTable>
}

view Nearest(offer: Offer?, range: WeightRange, on.pick: Text) {
  if offer is some(bird) {
    <button class="nearest" on.click={on.pick(bird.tag)}>
      "{wording.weight(bird.weight)} "
      <span class="tag">{bird.tag}</span>
      <small>" {wording.miss(range, bird.weight)}"</small>
    </button>
  } else {
    <span class="muted">"None spare"</span>
  }
}
