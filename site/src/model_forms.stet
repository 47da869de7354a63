// The dialogs in which staff add a model and edit one, and the field in which anyone chooses one.
import editing { Draft }
import widgets/dialog
import ../../src/models { Details, ListedModel }
import ./layout { DialogButtons, Field }

pub view NewModelDialog(on.close) {
  var draft = Draft<Details>.blank()

  <dialog.Dialog aria-label="New model" on.close={on.close()}>
    <form
      edits={edit @draft}
      key={1}
      on.submit={
        _ = await Server.models.add(form)
        on.close()
      }
    >
      <h2>"New model"</h2>
      <ModelFields model={edit @draft} on.cancel={on.close()}/>
    </form>
  </dialog.Dialog>
}

pub view EditModelDialog(id: Text, model: Details, on.close) {
  var draft = Draft.of(model)

  <dialog.Dialog aria-label="Edit {model.name}" on.close={on.close()}>
    <form
      edits={edit @draft}
      key={id}
      on.submit={
        await Server.models.update(id, form)
        on.close()
      }
    >
      <h2>"Edit {model.name}"</h2>
      <ModelFields model={edit @draft} on.cancel={on.close()}/>
    </form>
  </dialog.Dialog>
}

view ModelFields(edit model: Draft<Details>, on.cancel) {
  <Field label="Name" value={edit @model.name} required autocomplete="off"/>
  <Field label="Design weight (kg)" value={edit @model.nominal} inputmode="decimal" required/>
  <Field label="Allowed spread (kg)" value={edit @model.spread} inputmode="decimal" required/>
  <p class="muted">
    "The spread is the most by which a rotor's heaviest blade may outweigh its lightest."
  </p>
  <DialogButtons accept="Save" on.cancel={on.cancel()}/>
}

// `chosen` is a model's id. While it's "", the form that this is in can't be sent.
pub view ModelSelect(label: Str, catalog: List<ListedModel>, edit chosen: Text) {
  <label>
    {label}
    <select value={edit @chosen} required>
      <option value="">"Choose a model"</option>
      for model in catalog { <option value={model.id}>{model.details.name}</option> }
    </select>
  </label>
}
