// One order, with each of its sets and its history.
import locale
import widgets/dialog
import ../../share/weights { kg }
import ../../share/wording { naming_sets, shipment_number }
import ../../src/ordering
import ../../src/orders { OrderDetail, SetInLine }
import ../../src/sets { ShownSet }
import ../../src/shipments { Certificate }
import ./layout { Shell }
import ./order_forms { AddSetsDialog, CorrectPairDialog }
import ./rotor { Rotor }
import ./set_parts { ShortfallText, StageBadge }

view OrderScreen(number: Int) at "/orders/{number}" in Shell {
  live order = await Server.orders.one(number)
  live in_line = await Server.orders.sets_ahead(number)
  live shipped = await Server.shipments.of_order(number)
  live summary = @order.summary
  live waiting = @order.sets.filter(set => set.stage is :waiting).map(set => set.position)
  var adding_after: Int? = none

  <title>"Order {number}"</title>
  <header>
    <hgroup>
      <h1>"Order {@summary.title}"</h1>
      <p>"{@summary.model} · {@summary.contents} · for {@summary.buyer}"</p>
    </hgroup>
    if @order.may_add_sets {
      <button on.click={@adding_after = @order.sets.last()?.position}>"Add sets"</button>
    }
    if @waiting.size > 1 {
      <button on.click={await cancel(number, @waiting)}>"Cancel all waiting sets"</button>
    }
  </header>
  if not @order.note.is_blank() {
    <p><strong>"Note for the yard: "</strong><span class="note">{@order.note}</span></p>
  }
  if not @in_line.is_empty() {
    <p class="alert">{words_for_places(@in_line, @summary.model)}</p>
  }
  <ol class="sets">
    for set in @order.sets { <OrderedSet set={set}/> }
  </ol>
  if not @shipped.is_empty() { <Shipments number={number} certificates={@shipped}/> }
  <History order={@order}/>
  if @adding_after is some(last) {
    <AddSetsDialog number={number} last_seen={last} on.close={@adding_after = none}/>
  }
}

// Other orders can be between an order's first sets and those that were added to it.
fn words_for_places(in_line: [SetInLine], model: Str) -> Text {
  var groups = Map<Int, List<Int>>()
  for set in in_line { groups.get_or_insert(set.ahead, []).push(set.position) }
  if groups.keys() is [ahead] {
    return if ahead == 0 {
      "This order is first in line for {model} blades."
    } else {
      "This order is {behind(ahead)} in the line for {model} blades."
    }
  }

  places = groups.map((ahead, positions) => {
    verb = if positions.size == 1 { "is" } else { "are" }
    place: Text = if ahead == 0 { "first" } else { "{behind(ahead)} from other orders" }
    "{naming_sets(positions)} {verb} {place}"
  })

  "In the line for {model} blades, {places.join("; ")}."
}

fn behind(ahead: Int) -> Text { "behind {ahead.with_noun("older set", "older sets")}" }

fn cancel(number: Int, positions: List<Int>) {
  question: Text = if positions is [position] {
    "Cancel set {position}?"
  } else {
    "Cancel {positions.size} sets?"
  }

  detail = "A new order would start at the back of the line."
  if await dialog.confirm(
    question,
    detail,
    accept: "Yes, cancel",
    decline: "Keep waiting",
    is_destructive: true,
  ) {
    await Server.ordering.cancel(number, positions)
  }
}

view OrderedSet(set: ShownSet) {
  var is_correcting = false

  <li class="card set">
    <header class="row">
      <h2>"Set {set.position}"</h2>
      <StageBadge stage={set.stage}>{set.stage.name}</StageBadge>
      if set.stage is :waiting {
        <div class="row end">
          if set.pair is not none {
            <button on.click={@is_correcting = true}>"Correct the weights"</button>
          }
          <button
            class="ghost"
            aria-label="Cancel set {set.position}"
            on.click={await cancel(set.number, [set.position])}
          >
            "Cancel"
          </button>
        </div>
      }
    </header>
    if set.stage is not :canceled {
      <Rotor pair={set.pair} blades={set.blades} allowed={set.allowed}><Expected set={set}/></Rotor>
    }
    if @is_correcting and set.pair is some(pair) {
      <CorrectPairDialog
        number={set.number}
        pair={pair}
        nominal={set.nominal}
        allowed={set.allowed}
        on.close={@is_correcting = false}
      />
    }
  </li>
}

// A buyer isn't shown the stock, so this goes only by what they ordered.
view Expected(set: ShownSet) {
  if set.third_blade is some(shortfall) {
    <ShortfallText shortfall={shortfall}/>
  } else {
    <small class="muted">"The yard will match"</small>" "
    <strong>"three blades within {kg(set.allowed)} of each other"</strong>
  }
}

view Shipments(number: Int, certificates: List<Certificate>) {
  <section>
    <h2>"Shipments"</h2>
    <ol class="list shipments">
      for shown in certificates {
        <li>
          <p>
            <a href="/orders/{number}/shipments/{shown.sequence}">
              "Certificate {shipment_number(number, shown.sequence)}"
            </a>
            " for {naming_sets(shown.sets.map(set => set.position))}"
            if not shown.consignment.is_blank() { " · consignment {shown.consignment}" }
          </p>
          <small class="muted">{locale.date_time(shown.shipped_at)}</small>
        </li>
      }
    </ol>
  </section>
}

view History(order: OrderDetail) {
  <section>
    <h2>"History"</h2>
    <ol class="list history">
      <HistoryRow at={order.summary.placed_at} text="{order.summary.buyer} placed the order"/>
      for i, line in order.history key i { <HistoryRow at={line.at} text={line.text}/> }
    </ol>
  </section>
}

view HistoryRow(at: Moment, text: Str) {
  <li><p>{text}</p><small class="muted">{locale.date_time(at)}</small></li>
}
