// Where a buyer orders full sets or a replacement, adds sets, and corrects a replacement's weights.
import editing { Draft }
import router
import widgets/dialog
import widgets/tabs
import widgets/toasts
import ../../share/rotors { Pair }
import ../../share/weights { Spread, Weight, kg }
import ../../src/models { Details, ListedModel }
import ../../src/ordering { AddedCount }
import ./layout { DialogButtons, Field, Shell }
import ./model_forms { ModelSelect }

table Kind    | title: Str {
  full_sets   | "Full sets"
  replacement | "One replacement"
}

view NewOrderScreen(edit kind: Kind = :full_sets) at "/new-order" in Shell {
  live catalog = await Server.models.list()
  var model_id = ""
  live model = @catalog.first_where(it => it.id == @model_id)

  <title>"New order"</title>
  <div class="stack short-form centered">
    <hgroup><h1>"New order"</h1><p>"The yard fills the oldest orders first."</p></hgroup>
    if @catalog.is_empty() {
      <p class="empty">"The factory hasn't listed any models yet."</p>
    } else {
      <tabs.Tabs
        id="kind"
        aria-label="What to order"
        items={Kind.all}
        selected={@kind}
        on.select={@kind = value}
      >
        view label(tab) { {tab.title} }
      </tabs.Tabs>
      <tabs.Panel id="kind">
        match @kind {
          :full_sets => <SetsForm model_id={@model_id}>
            <ModelChoice catalog={@catalog} chosen={edit @model_id}/>
          </SetsForm>
          :replacement => <ReplacementForm model_id={@model_id} model={@model?.details}>
            <ModelChoice catalog={@catalog} chosen={edit @model_id}/>
          </ReplacementForm>
        }
      </tabs.Panel>
    }
  </div>
}

// No model is chosen at first, so that nobody orders the wrong one by leaving it as it was.
view ModelChoice(catalog: List<ListedModel>, edit chosen: Text) {
  <div>
    <ModelSelect label="Blade model" catalog={catalog} chosen={edit @chosen}/>
    if catalog.first_where(it => it.id == @chosen) is some(model) {
      <small class="muted">
        "About {kg(model.details.nominal)} each, matched to within {kg(model.details.spread)}."
      </small>
    }
  </div>
}

view SetsForm(model_id: Text, children: view()) {
  <form
    class="card"
    on.submit={
      number = await Server.ordering.order_sets(model_id, form)
      router.push("/orders/{number}")
    }
  >
    children()
    <Field label="Sets of three" name="count" type="number" value="1" required/>
    <DeliveryFields/>
  </form>
}

view ReplacementForm(model_id: Text, model: Details?, children: view()) {
  var pair = Draft<Pair>.blank()

  <form
    class="card"
    edits={edit @pair}
    key={1}
    on.submit={
      number = await Server.ordering.order_replacement(model_id, form)
      router.push("/orders/{number}")
    }
  >
    children()
    <PairFields pair={edit @pair}/>
    if model is some(chosen) {
      <Promise pair={@pair.value()} nominal={chosen.nominal} allowed={chosen.spread}/>
    }
    <DeliveryFields/>
  </form>
}

view DeliveryFields() {
  <Field label="Wind farm and turbine" name="site" required/>
  <div><label>"Note for the yard (optional)" <textarea name="note"></textarea></label></div>
  <button class="primary">"Place order"</button>
}

view PairFields(edit pair: Draft<Pair>) {
  <div class="columns">
    <Field
      label="First remaining blade (kg)"
      value={edit @pair.first}
      inputmode="decimal"
      required
    />
    <Field
      label="Second remaining blade (kg)"
      value={edit @pair.second}
      inputmode="decimal"
      required
    />
  </div>
}

view Promise(pair: Pair?, nominal: Weight, allowed: Spread) {
  if pair?.promised_range(nominal, allowed) is some(range) {
    <p class="alert success" role="status">"Your replacement will weigh {range.words()}."</p>
  }
}

// `last_seen` is the order's last set when this was opened, and doesn't follow later changes.
pub view AddSetsDialog(number: Int, last_seen: Int, on.close) {
  fn add(count: AddedCount) {
    await Server.ordering.add_sets(number, last_seen, count)
    toasts.show("Added {count.with_noun("set", "sets")} to order {number}.", kind: :success)
    on.close()
  }

  <dialog.Dialog aria-label="More sets" on.close={on.close()}>
    <form on.submit={await add(form)}>
      <h2>"Add sets to order {number}"</h2>
      <p>"They're numbered from {last_seen + 1}, and join the back of the line."</p>
      // This starts empty, or the first key that's pressed would join the digits of a default.
      <Field label="How many more sets" name="count" type="number" required autofocus/>
      <DialogButtons accept="Add to the order" on.cancel={on.close()}/>
    </form>
  </dialog.Dialog>
}

pub view CorrectPairDialog(number: Int, pair: Pair, nominal: Weight, allowed: Spread, on.close) {
  var draft = Draft.of(pair)

  <dialog.Dialog aria-label="The blades that remain" on.close={on.close()}>
    <form
      edits={edit @draft}
      key={number}
      on.submit={
        await Server.ordering.correct_pair(number, form)
        on.close()
      }
    >
      <h2>"The blades that remain"</h2>
      <PairFields pair={edit @draft}/>
      <Promise pair={@draft.value()} nominal={nominal} allowed={allowed}/>
      <DialogButtons accept="Save" on.cancel={on.close()}/>
    </form>
  </dialog.Dialog>
}
