// Who is asked for more room and for what, in the list that's sent and in the open questions.
import extra/data_table { column }
import ../../share/wording
import ../../src/asking { Listed }
import ./order_cells { customer_column, CustomerCell }

pub fn question_columns() -> List<data_table.Column> {
  [
    customer_column("order.details"),
    column("order.details.range", "Asked for", has_data: false),
    column("wider", "Wider range", has_data: false),
  ]
}

pub view QuestionCell(row: Listed, field: Text) {
  match field {
    "order.details.name" => <CustomerCell order={row.order}/>
    "order.details.range" => "{wording.range(row.order.details.range)}"
    else => <strong>{wording.range(row.wider)}</strong>
  }
}
