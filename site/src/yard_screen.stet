// The staff's first screen, with a card for each model.
import ../../share/weights { kg }
import ../../src/models
import ./layout { Shell }
import ./model_forms { NewModelDialog }

view YardScreen() at "/" in Shell {
  live listed = await Server.models.list()
  var is_adding = false

  <title>"Matching"</title>
  <header>
    <h1>"Matching"</h1>
    <button on.click={@is_adding = true}>"Add a model"</button>
  </header>
  for model in @listed {
    <article class="card stack model">
      <h2><a href="/matching/{model.id}">{model.details.name}</a></h2>
      <p>"About {kg(model.details.nominal)} · spread up to {kg(model.details.spread)}"</p>
    </article>
  }
  if @is_adding { <NewModelDialog on.close={@is_adding = false}/> }
}
