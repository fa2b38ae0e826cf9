// Where a butcher chooses how much more room to ask for, sees who would be asked, and asks them.
import calls
import extra/data_table
import widgets/dialog
import widgets/toasts
import ../../share/room { Amount, Direction, Room }
import ../../share/wording
import ../../src/asking { Preview }
import ./order_facts { needs_call }
import ./question_cells { question_columns, QuestionCell }

const amounts: List<Amount> = [0.5, 1, 1.5, 2, 2.5, 3, 3.5, 4]

// `open_count` is how many questions are open already.
pub view AskDialog(open_count: Int, locked_out: List<Text>, on.close) {
  var direction = Direction.heavier
  var amount: Amount = 1
  live loaded = Server.asking.preview(Room { direction: @direction, amount: @amount })

  <dialog.Dialog aria-label="Asking for more room" class="stack asking" on.close={on.close()}>
    <h2>"Ask for more room"</h2>
    <div class="pair" data-never-store="">
      <label>
        "Ask them to go"
        <select value={edit @direction}>
          for choice in Direction.all { <option value={choice.name}>{choice.name}</option> }
        </select>
      </label>
      <label>
        "By up to"
        <select value={edit @amount}>
          for choice in amounts key choice.units {
            <option value="{choice}">"{wording.short(choice)} lb"</option>
          }
        </select>
      </label>
    </div>
    if @loaded is some(preview) {
      <Outlook preview={preview} open_count={open_count}/>
      if preview.listed.is_empty() {
        <footer><button on.click={on.close()}>"Close"</button></footer>
      } else {
        <AskList preview={preview} locked_out={locked_out} on.close={on.close()}/>
      }
    } else {
      <p class="muted">"Working out whom to ask…"</p>
    }
  </dialog.Dialog>
}

view Outlook(preview: Preview, open_count: Int) {
  <p class="two-lines outlook">
    if preview.listed.is_empty() { <strong>"Asking for that would help nobody."</strong> }
    <strong>
      "Left over: {preview.plan.left_over_now} now, and {preview.plan.left_over_after} after every yes."
    </strong>
    if open_count > 0 {
      <small>
        "That counts a yes to {open_count.with_noun("open question", "open questions")}."
      </small>
    }
  </p>
}

view AskList(preview: Preview, locked_out: List<Text>, on.close) {
  live decision = calls.deciding_on(preview.plan)
  live count = preview.listed.size.with_noun("question", "questions")
  live to_call = preview.listed.count(it => needs_call(it.order, locked_out))
  live columns = question_columns()
  live table = data_table.table(preview.listed, row => row.order.id, @columns)

  fn send() {
    notice = "Sent {@count}."
    await Server.asking.send(@decision.seen)
    toasts.show(notice, kind: :success)
    await on.close()
  }

  // There's no search box, which might suggest that only the rows it found would be asked.
  <data_table.Table table={@table} label="Orders to ask" cell={QuestionCell}/>
  <data_table.Footer table={@table}/>
  <p class="telling">
    if @to_call == 0 {
      "Each customer will be asked on their page and by mail. "
    } else {
      "You'll have to call the {@to_call} marked “phone only”. "
    }
    "An order can only be asked once."
  </p>
  <footer>
    <button on.click={on.close()}>"Not now"</button>
    <button class="primary" on.click={await send()}>"Send {@count}"</button>
  </footer>
}
