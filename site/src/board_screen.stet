// One model's queue, with what's proposed for each set or what it's short of.
import calls
import extra/data_table/pagination { Pagination }
import widgets/dialog
import widgets/toasts
import ../../share/seen_sets { SeenSet }
import ../../share/weights { kg }
import ../../src/board { QueuedSet }
import ../../src/people
import ../../src/reservations
import ./layout { Shell }
import ./model_forms { EditModelDialog }
import ./rotor { Rotor }
import ./set_lists { ListButtons, OrderHeading, SetList, TickedSets }
import ./set_parts { SetTitle, ShortfallText }
import ./stock_chart { StockChart }

const sets_per_page = 20

view BoardScreen(id: Text, edit page: Int = 1) at "/matching/{id}" in Shell {
  live shown = await Server.board.for_model(id)
  live disabled_ids = await Server.people.disabled_ids()
  live model = @shown.model
  var is_editing = false

  <title>{@model.name}</title>
  <header>
    <hgroup>
      <h1>{@model.name}</h1>
      <p>"About {kg(@model.nominal)} · spread up to {kg(@model.spread)}"</p>
    </hgroup>
    <button on.click={@is_editing = true}>"Edit model and spread"</button>
  </header>
  <section>
    <h2>"{@shown.stock.size.with_noun("blade", "blades")} in stock"</h2>
    <StockChart board={@shown}/>
  </section>
  <section>
    <h2>"Waiting sets, oldest first"</h2>
    <QueueList
      queue={@shown.queue}
      allowed={@model.spread}
      disabled_ids={@disabled_ids}
      page={edit @page}
    />
  </section>
  if @is_editing {
    <EditModelDialog id={id} model={@model} on.close={@is_editing = false}/>
  }
}

view QueueList(
  queue: List<QueuedSet>,
  allowed: weights.Spread,
  disabled_ids: List<Text>,
  edit page: Int,
) {
  live page_count = max(1, queue.size.ceil_div(sets_per_page))
  live current = @page.clamp(1, @page_count)
  var confirming: SetList? = none

  if queue.is_empty() { <p class="empty">"No orders are waiting for this model."</p> }
  <ol class="sets">
    for i, set in queue if i / sets_per_page + 1 == @current key (set.number, set.position) {
      // An order's added sets can be further down, with other orders between.
      if queue[i - i % sets_per_page..i].all(above => above.number != set.number) {
        list = SetList {
          number: set.number,
          site: set.customer.site,
          allowed,
          sets: proposals_for(set.number, queue),
        }

        if list.sets.size > 1 { <OfferList list={list} on.open={@confirming = list}/> }
      }
      <QueueCard place={i + 1} set={set} allowed={allowed} disabled_ids={disabled_ids}/>
    }
  </ol>
  if @page_count > 1 {
    <Pagination page={@current} page_count={@page_count} on.change={@page = value}/>
  }
  if @confirming is some(list) {
    <ConfirmListDialog list={list} on.close={@confirming = none}/>
  }
}

// It has no blades unless some are proposed for it.
fn as_seen(set: QueuedSet) -> SeenSet {
  blades = if set.outlook is :proposed(proposed) { proposed } else { [] }
  SeenSet((set.number, set.position), set.pair, blades)
}

fn proposals_for(number: Int, queue: [QueuedSet]) -> List<SeenSet> {
  queue.filter_map(set => {
    if set.number == number and set.outlook is :proposed(_) { as_seen(set) } else { none }
  })
}

view OfferList(list: SetList, on.open) {
  <li>
    <OrderHeading number={list.number} detail="{list.sets.size} sets have proposals">
      <button aria-label="Confirm together for order {list.number}" on.click={on.open()}>
        "Confirm together"
      </button>
    </OrderHeading>
  </li>
}

view ConfirmListDialog(list: SetList, on.close) {
  var unticked = List<Int>()
  live ticked = list.without(@unticked)

  fn confirm() {
    count = @ticked.size.with_noun("set", "sets")
    await Server.reservations.confirm_together(@ticked)
    toasts.show("Reserved {count} of order {list.number}.", kind: :success)
    on.close()
  }

  <dialog.Dialog class="set-list" aria-label="Confirm together" on.close={on.close()}>
    <form on.submit={await confirm()}>
      <h2>"Confirm order {list.number} for {list.site}?"</h2>
      <p>"Each ticked set is reserved with the blades listed. The others keep their places."</p>
      <TickedSets list={list} unticked={edit @unticked}/>
      <ListButtons
        accept="Reserve the ticked sets"
        ticked={@ticked.size}
        of={list.sets.size}
        on.cancel={on.close()}
      />
    </form>
  </dialog.Dialog>
}

view QueueCard(place: Int, set: QueuedSet, allowed: weights.Spread, disabled_ids: List<Text>) {
  live shown = as_seen(set)
  live decision = calls.deciding_on(@shown)
  live name = "set {set.position} of order {set.number}"

  fn confirm() {
    done: Text = "Reserved {@name}. It's ready to ship."
    await Server.reservations.confirm(@decision.seen)
    toasts.show(done, kind: :success)
  }

  <li class="card set">
    <header class="row">
      <span class="place">"{place}"</span>
      <SetTitle
        number={set.number}
        position={set.position}
        is_replacement={set.pair is not none}
        customer={set.customer}
        disabled_ids={disabled_ids}
      />
      if @shown.blades.is_empty() {
        <span class="badge warning end wide-only">"Waiting for blades"</span>
      } else {
        <button class="primary end" aria-label="Confirm {@name}" on.click={await confirm()}>
          "Confirm"
        </button>
      }
    </header>
    <Rotor pair={set.pair} blades={@shown.blades} allowed={allowed}>
      if set.outlook is :short(shortfall) { <ShortfallText shortfall={shortfall}/> }
    </Rotor>
  </li>
}
