// Where a butcher enters a delivery, and sees what has become of each bird.
import extra/data_table { column, DataTable }
import ../../src/birds { BirdStatus, ListedBird }
import ./bird_forms { BirdEditor, NewBirdForm, PasteDialog }
import ./layout { Shell }
import ./weight_chart { WeightChart }

view BirdsScreen() at "/birds" in Shell {
  live stock = await Server.birds.list()
  var is_pasting = false

  <title>"Birds"</title>
  <header>
    <hgroup><h1>"Birds"</h1><p>"Enter each one as it comes off the scale."</p></hgroup>
    <button on.click={@is_pasting = true}>"Paste a list"</button>
  </header>
  <NewBirdForm/>
  <WeightChart stock={@stock}/>
  <BirdTable stock={@stock}/>
  if @is_pasting { <PasteDialog on.close={@is_pasting = false}/> }
}

view BirdTable(stock: List<ListedBird>) {
  live columns = [
    column("tag", "Tag"),
    column("weight", "Weight"),
    column("status", "Status", filter: true, cell_class: "card-top"),
    column("customer", "For", cell_class: "wrap"),
    column("arrived_at", "Entered", cell_class: "wide-only"),
    data_table.actions_column("Actions", width: 96),
  ]
  live table = data_table.table(stock, bird => bird.tag, @columns, default_sort: "-arrived_at")
  var editing: ListedBird? = none

  <DataTable table={@table} label="Birds" empty="No birds have arrived yet.">
    view cell(bird, field) {
      match field {
        "tag" => <span class="tag">{bird.tag}</span>
        "weight" => "{bird.weight} lb"
        "status" => <span class="badge {tone(bird.status)}">{@table.cell_text(bird, field)}</span>
        "actions" => if bird.status is :proposed | :spare {
          <button class="small ghost" aria-label="Correct {bird.tag}" on.click={@editing = bird}>
            "Correct"
          </button>
        }
        else => "{@table.cell_text(bird, field)}"
      }
    }
  </DataTable>
  if stock.first_where(it => it.tag == @editing?.tag and it.delivery_id == @editing?.delivery_id)
      is some(bird) {
    <BirdEditor bird={bird} on.close={@editing = none}/>
  }
}

table tone(status: BirdStatus) -> Literal {
  :collected => ""
  :confirmed => "success"
  :proposed  => "warning"
  :spare     => "primary"
}
