// The form at the scale, and a dialog for a whole list of blades.
import widgets/dialog
import widgets/toasts
import ../../share/serials { Serial }
import ../../share/weights { Weight, kg }
import ../../src/blades
import ../../src/models { ListedModel }
import ./layout { DialogButtons, Field }
import ./model_forms { ModelSelect }

pub view BladeEntry(catalog: List<ListedModel>, edit is_pasting: Bool) {
  // The model stays chosen and the focus goes back, since blades are weighed in runs.
  var chosen_id: Text = if catalog is [only] { only.id } else { "" }

  fn enter(serial: Serial, weight: Weight) {
    name = name_of(catalog, @chosen_id)
    completed = await Server.blades.add(@chosen_id, serial, weight)
    announce("{serials.canonical(serial)} entered as {name} at {kg(weight)}.", completed)
  }

  <form
    class="card entry"
    on.submit={
      await enter(form)
      form.reset()
      Window.focus("serial")
    }
  >
    <div><ModelSelect label="Blade model" catalog={catalog} chosen={edit @chosen_id}/></div>
    <Field label="Serial number" id="serial" name="serial" required autocomplete="off"/>
    <Field label="Weight (kg)" name="weight" inputmode="decimal" required autocomplete="off"/>
    <div class="row"><button class="primary">"Enter blade"</button></div>
  </form>
  if @is_pasting {
    <PasteDialog catalog={catalog} id_at_scale={@chosen_id} on.close={@is_pasting = false}/>
  }
}

view PasteDialog(catalog: List<ListedModel>, id_at_scale: Text, on.close) {
  var chosen_id = id_at_scale

  <dialog.Dialog aria-label="A list of blades" on.close={on.close()}>
    <form
      on.submit={
        name = name_of(catalog, @chosen_id)
        completed = await Server.blades.add_many(@chosen_id, form)
        announce("The blades were entered as {name}.", completed)
        on.close()
      }
    >
      <h2>"A list of blades"</h2>
      <div><ModelSelect label="Their model" catalog={catalog} chosen={edit @chosen_id}/></div>
      <div>
        <label>
          "A serial number and a weight on each line"
          <textarea name="lines" class="pasted" placeholder="B-104 12480.5" required></textarea>
        </label>
      </div>
      <DialogButtons accept="Enter them all" on.cancel={on.close()}/>
    </form>
  </dialog.Dialog>
}

fn name_of(catalog: [ListedModel], id: Str) -> Text {
  catalog.first_where(model => model.id == id)?.details.name else ""
}

fn announce(entered: Str, completed: List<Int>?) {
  news: Text = match completed {
    none => " The line is long, so see the board under Matching for any sets that are now complete."
    some([]) => ""
    some([number]) => " That completes a set for order {number}."
    some(numbers) => " That completes {numbers.size} sets."
  }

  toasts.show("{entered}{news}", kind: :success)
}
