// The proposal, which a butcher confirms a bird at a time or all at once.
import calls
import time
import widgets/dialog
import widgets/tabs
import widgets/toasts
import ../../share/measures { Pounds }
import ../../share/room
import ../../share/wording
import ../../src/asking { Listed }
import ../../src/board { Board, Proposed }
import ../../src/orders
import ../../src/sales
import ../../src/shop
import ../../src/shown_orders { ShownOrder }
import ./ask_dialog { AskDialog }
import ./layout { Shell, Stat }
import ./matching_tables { LeftOverTable, pairing_of, ProposedTable }
import ./order_facts { needs_call }
import ./pick_dialog { PickDialog, Picking }
import ./question_table { QuestionTable }
import ./range_bar { Scale }
import ./today

type Part = proposed | left_over | asked

view MatchingScreen() at "/matching" in Shell {
  live current = await Server.board.current()
  live locked_out = await Server.orders.locked_out()
  live shop = await Server.shop.details()
  live scale = scale_of(@current)
  live unanswered = open_questions(@current)
  var is_asking = false
  var picking: Picking? = none
  var chosen: Part? = none
  live has_only_left_over = @current.proposed.is_empty() and not @current.left_over.is_empty()
  live shown = @chosen else if @has_only_left_over { Part.left_over } else { Part.proposed }

  <title>"Matching"</title>
  <header>
    <hgroup>
      <h1>"Matching"</h1>
      <p class="wide-only">
        "This fills as many orders as the birds allow. If there are too few, older orders come first."
      </p>
    </hgroup>
    <div class="row">
      <button on.click={@is_asking = true}>"Ask for more room"</button>
      <ConfirmAll proposed={@current.proposed} locked_out={@locked_out}/>
    </div>
  </header>
  <dl class="stats brief">
    <Stat label="Orders waiting" figure="{@current.proposed.size + @current.left_over.size}"/>
    <Stat label="Can be filled" figure="{@current.proposed.size}"/>
    <Stat label="Without a bird" figure="{@current.left_over.size}"/>
    <Stat label="Spare birds" figure="{@current.spare_count}"/>
  </dl>
  <tabs.Tabs
    id="parts"
    aria-label="Orders"
    items={Part.all}
    selected={@shown}
    on.select={@chosen = value}
  >
    view label(item) {
      match item {
        :proposed => "Proposed ({@current.proposed.size})"
        :left_over => "Left over ({@current.left_over.size})"
        :asked => "Asked ({@unanswered.size})"
      }
    }
  </tabs.Tabs>
  <tabs.Panel id="parts">
    match @shown {
      :proposed => <ProposedTable
        rows={@current.proposed}
        scale={@scale}
        on.pick={@picking = value}
      />
      :left_over => <LeftOverTable
        rows={@current.left_over}
        scale={@scale}
        on.pick={@picking = value}
      />
      :asked => <QuestionTable rows={@unanswered} shop={@shop}/>
    }
  </tabs.Panel>
  if @is_asking {
    <AskDialog
      open_count={@unanswered.size}
      locked_out={@locked_out}
      on.close={@is_asking = false}
    />
  }
  if @picking is some(picking) {
    // Once the order has left the board, the dialog goes by its copy, and the server refuses a
    // pick.
    order = waiting_orders(@current).first_where(it => it.id == picking.order.id) else picking.order
    <PickDialog picking={Picking { ..picking, order }} on.close={@picking = none}/>
  }
}

fn waiting_orders(current: Board) -> List<ShownOrder> {
  current.proposed.map(it => it.order) + current.left_over.map(it => it.order)
}

// The oldest order comes first.
fn open_questions(current: Board) -> List<Listed> {
  asked = waiting_orders(current).filter(it => room.is_open(it.question)).sorted_by(it => it.id[..])
  asked.filter_map(order => order.question.map(it => Listed { order, wider: it.wider }))
}

fn scale_of(current: Board) -> Scale {
  var weights = List<Pounds>()
  for order in waiting_orders(current) {
    weights.extend([order.details.range.lightest, order.details.range.heaviest])
  }

  for row in current.left_over {
    if row.lighter is some(bird) { weights.push(bird.weight) }
    if row.heavier is some(bird) { weights.push(bird.weight) }
  }

  Scale.covering(weights)
}

view ConfirmAll(proposed: List<Proposed>, locked_out: List<Text>) {
  fn confirm_all() {
    // allow(unchecked-edit): The answer is about the pairs that were counted in the question, whatever arrives meanwhile.
    seen = calls.Seen.of(proposed.map(pairing_of))
    count = proposed.size.with_noun("bird", "birds")
    detail = consequences(proposed, locked_out, today.date)
    if await dialog.confirm("Confirm {count}?", detail: detail, accept: "Yes, confirm") {
      await Server.sales.confirm(seen)
      toasts.show("Confirmed {count}.", kind: :success)
    }
  }

  if not proposed.is_empty() {
    <button class="primary" on.click={await confirm_all()}>"Confirm all"</button>
  }
}

fn consequences(proposed: [Proposed], locked_out: [Text], day: time.Date) -> Text {
  to_call = proposed.count(it => needs_call(it.order, locked_out))
  telling = if to_call == 0 {
    "Each customer will be told their tag and price."
  } else {
    "You'll have to call the {to_call} marked “phone only” with their tag and price."
  }

  late = proposed.count(it => it.order.details.pickup_day < day)
  var warning = if late > 0 { "The pickup day has passed for {late} of them. " } else { "" }
  unanswered = proposed.count(it => room.is_open(it.order.question))
  if unanswered > 0 {
    who = unanswered.with_noun("of these orders has", "of these orders have")
    warning += "{who} yet to answer, and confirming ends their question. "
  }

  "{warning}{telling} It comes to {wording.money(proposed.sum(it => it.offer.price))} in all."
}
