// The form at the scale.
import widgets/toasts
import ../../share/serials { Serial }
import ../../share/weights { Weight, kg }
import ../../src/blades
import ../../src/models { ListedModel }
import ./layout { Field }

pub view BladeEntry(catalog: List<ListedModel>) {
  // The model stays chosen and the focus goes back, since blades are weighed in runs.
  var chosen_id = catalog.first()?.id else ""

  fn enter(model_id: Text, serial: Serial, weight: Weight) {
    await Server.blades.add(model_id, serial, weight)
    @chosen_id = model_id
    toasts.show("{serials.canonical(serial)} entered at {kg(weight)}.", kind: :success)
  }

  // allow(unchecked-edit): it only adds, and suggests the model that was last used.
  <form
    class="card entry"
    on.submit={
      await enter(form)
      form.reset()
      Window.focus("serial")
    }
  >
    <label>
      "Blade model"
      <select name="model_id" value={@chosen_id}>
        for model in catalog { <option value={model.id}>{model.details.name}</option> }
      </select>
    </label>
    <Field label="Serial number" id="serial" name="serial" required autocomplete="off"/>
    <Field label="Weight (kg)" name="weight" inputmode="decimal" required autocomplete="off"/>
    <div class="row"><button class="primary">"Enter blade"</button></div>
  </form>
}
