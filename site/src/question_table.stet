// The open questions, where a butcher records the answers that come by phone.
import extra/data_table { column, DataTable }
import widgets/dialog
import widgets/toasts
import ../../share/measures { price_of }
import ../../share/shop_details { Shop }
import ../../share/wording
import ../../src/asking { Listed }
import ./order_facts { price_per_pound_for }
import ./question_cells { question_columns, QuestionCell }

pub view QuestionTable(rows: List<Listed>, shop: Shop?) {
  live columns = question_columns() + [
    column("price", "Up to", numeric: true, has_data: false),
    data_table.actions_column("Answer", width: 176),
  ]
  live table = data_table.table(rows, row => row.order.id, @columns)

  <DataTable table={@table} label="Open questions" empty="No questions are open.">
    view cell(row, field) {
      match field {
        "price" => if shop is some(known) {
          per_pound = price_per_pound_for(row.order, known)
          "{wording.money(price_of(row.wider.heaviest, per_pound))}"
        }
        "actions" => <span class="row-buttons">
          <AnswerButton row={row} is_yes={true}/>
          <AnswerButton row={row} is_yes={false}/>
        </span>
        else => <QuestionCell row={row} field={field}/>
      }
    }
  </DataTable>
}

view AnswerButton(row: Listed, is_yes: Bool) {
  live word = if is_yes { "yes" } else { "no" }
  live said = "{row.order.details.name} said {@word}"

  fn record() {
    answer = "{@said} to {wording.range(row.wider)}"
    if await dialog.confirm(
      "{answer}?",
      detail: "An answer can't be changed.",
      accept: "Record it",
    ) {
      await Server.asking.answer(row.order.id, is_yes)
      toasts.show("{answer}.", kind: :success)
    }
  }

  <button class="small" aria-label={@said} on.click={await record()}>"Said {@word}"</button>
}
