// The staff's first screen: what there is to do, and what to make next, for each model.
import ../../share/weights { kg }
import ../../src/overview { ModelSummary }
import ./layout { Shell }
import ./model_forms { NewModelDialog }
import ./set_parts { ShortfallText }

view YardScreen() at "/matching" in Shell {
  live yard = await Server.overview.get()
  var is_adding = false

  <title>"Matching"</title>
  <header>
    <hgroup><h1>"Matching"</h1><p>"Blades are proposed for the oldest orders first."</p></hgroup>
    <button on.click={@is_adding = true}>"Add a model"</button>
  </header>
  <dl class="stats">
    <div><dt>"Sets to confirm"</dt><dd>"{@yard.models.sum(it => it.proposed)}"</dd></div>
    <div><dt>"Sets waiting for blades"</dt><dd>"{@yard.models.sum(it => it.short)}"</dd></div>
    <div><dt>"Sets to ship"</dt><dd>"{@yard.to_ship}"</dd></div>
    <div><dt>"Blades in stock"</dt><dd>"{@yard.models.sum(it => it.in_stock)}"</dd></div>
  </dl>
  if @yard.models.is_empty() {
    <p class="empty">
      "Begin by adding a model of blade, with the spread that its rotors may have."
    </p>
  }
  <div class="models">
    for summary in @yard.models { <ModelCard summary={summary}/> }
  </div>
  if @is_adding { <NewModelDialog on.close={@is_adding = false}/> }
}

view ModelCard(summary: ModelSummary) {
  live model = summary.model

  <article class="card model">
    <hgroup>
      <h2>{@model.name}</h2>
      <p>"About {kg(@model.nominal)} · spread up to {kg(@model.spread)}"</p>
    </hgroup>
    <div class="row">
      <span class="badge" class.primary={summary.proposed > 0}>
        "{summary.proposed} to confirm"
      </span>
      <span class="badge" class.warning={summary.short > 0}>"{summary.short} waiting"</span>
      <span class="badge">"{summary.in_stock} in stock"</span>
    </div>
    if summary.short == 0 { <p class="muted">"No order is waiting for a new blade."</p> }
    <ul class="list wanted">
      for set in summary.wanted key (set.number, set.position) {
        <li>
          <div>
            if set.outlook is :short(shortfall) { <ShortfallText shortfall={shortfall}/> }
          </div>
          <a href="/orders/{set.number}">"Order {set.number}"</a>
        </li>
      }
    </ul>
    <a class="button may-wrap" href="/matching/{summary.id}">"Open {@model.name}"</a>
  </article>
}
