// The form at the scale, and a dialog for a whole list of blades.
import widgets/dialog
import widgets/toasts
import ../../share/serials { Serial }
import ../../share/weights { Weight, kg }
import ../../src/blades
import ../../src/models { ListedModel }
import ./layout { DialogButtons, Field }

pub view BladeEntry(catalog: List<ListedModel>) {
  // The model stays chosen and the focus goes back, since blades are weighed in runs.
  var chosen_id = catalog.first()?.id else ""

  fn enter(model_id: Text, serial: Serial, weight: Weight) {
    completed = await Server.blades.add(model_id, serial, weight)
    @chosen_id = model_id
    announce("{serials.canonical(serial)} entered at {kg(weight)}.", completed)
  }

  // allow(unchecked-edit): it only adds, and suggests the model that was last used.
  <form
    class="card entry"
    on.submit={
      await enter(form)
      form.reset()
      Window.focus("serial")
    }
  >
    <label>
      "Blade model"
      <select name="model_id" value={@chosen_id}><ModelOptions catalog={catalog}/></select>
    </label>
    <Field label="Serial number" id="serial" name="serial" required autocomplete="off"/>
    <Field label="Weight (kg)" name="weight" inputmode="decimal" required autocomplete="off"/>
    <div class="row"><button class="primary">"Enter blade"</button></div>
  </form>
}

pub view PasteDialog(catalog: List<ListedModel>, on.close) {
  <dialog.Dialog aria-label="A list of blades" on.close={on.close()}>
    <form
      on.submit={
        completed = await Server.blades.add_many(form)
        announce("The blades were entered.", completed)
        on.close()
      }
    >
      <h2>"A list of blades"</h2>
      <label>
        "Their model"
        <select name="model_id"><ModelOptions catalog={catalog}/></select>
      </label>
      <div>
        <label>
          "A serial number and a weight on each line"
          <textarea name="lines" class="pasted" placeholder="B-104 12480.5" required></textarea>
        </label>
      </div>
      <DialogButtons accept="Enter them all" on.cancel={on.close()}/>
    </form>
  </dialog.Dialog>
}

view ModelOptions(catalog: List<ListedModel>) {
  for model in catalog { <option value={model.id}>{model.details.name}</option> }
}

fn announce(entered: Str, completed: [Int]) {
  news: Text = match completed {
    [] => ""
    [number] => " That completes a set for order {number}."
    else => " That completes {completed.size} sets."
  }

  toasts.show("{entered}{news}", kind: :success)
}
