// The forms that enter birds and correct them.
import calls
import editing { Draft }
import widgets/dialog
import widgets/toasts
import ../../share/delivery { Arrival, read_list }
import ../../share/wording
import ../../src/birds { ListedBird }
import ./layout { Field }

pub view NewBirdForm() {
  fn add(arrival: Arrival) { await Server.birds.receive([arrival]) }

  <form
    class="card new-bird"
    on.submit={
      await add(form)
      form.reset()
      Window.focus("new-tag")
    }
  >
    <Field label="Tag number" id="new-tag" name="tag" autocomplete="off" required/>
    <Field label="Weight (lb)" name="weight" inputmode="decimal" autocomplete="off" required/>
    <button class="primary">"Add bird"</button>
  </form>
}

pub view PasteDialog(on.close) {
  var text = ""
  live pasted = read_list(@text)
  live count = @pasted.arrivals.size.with_noun("bird", "birds")

  <dialog.AlertDialog aria-label="Paste a delivery" on.close={on.close()}>
    <form
      on.submit={
        await Server.birds.receive(@pasted.arrivals)
        toasts.show("Added {@count}.", kind: :success)
        on.close()
      }
    >
      <h2>"Paste a delivery"</h2>
      <p class="muted">"Put each bird on its own line. Two columns from a spreadsheet will do."</p>
      <textarea
        aria-label="Tags and weights"
        placeholder="A12  14.25"
        value={edit @text}
      ></textarea>
      <p role="status">
        "{@count}, {wording.weight(@pasted.arrivals.sum(it => it.weight))} in all"
      </p>
      for i, problem in @pasted.problems if i < 5 key i { <p class="danger">{problem}</p> }
      <footer>
        <button type="button" on.click={on.close()}>"Close"</button>
        <button
          class="primary"
          disabled={@pasted.arrivals.is_empty() or not @pasted.problems.is_empty()}
        >
          "Add them"
        </button>
      </footer>
    </form>
  </dialog.AlertDialog>
}

pub view BirdEditor(bird: ListedBird, on.close) {
  var draft = Draft.of(bird.weight)
  live decision = calls.deciding_on(bird.weight)

  <dialog.Dialog aria-label="Correct a bird" on.close={on.close()}>
    <form
      edits={edit @draft}
      key="{bird.tag} {bird.delivery_id}"
      on.submit={
        await Server.birds.reweigh(bird.tag, bird.delivery_id, form)
        on.close()
      }
    >
      <h2>"Bird {bird.tag}"</h2>
      <Field label="Right weight (lb)" inputmode="decimal" value={edit @draft} required/>
      <small class="muted">"If the tag is wrong, remove the bird and enter it again."</small>
      <footer>
        <button
          type="button"
          class="ghost danger"
          on.click={
            await Server.birds.remove(bird.tag, bird.delivery_id, @decision.seen)
            await on.close()
          }
        >
          "Remove this bird"
        </button>
        <button type="button" on.click={on.close()}>"Close"</button>
        <button class="primary">"Save"</button>
      </footer>
    </form>
  </dialog.Dialog>
}
