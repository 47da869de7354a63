// The sets that are reserved, for staff to ship or release.
import calls
import router
import widgets/dialog
import ../../share/rotors { completes }
import ../../share/seen_sets { SeenSet }
import ../../share/wording { shipment_number }
import ../../src/board { Customer, ReservedSet }
import ../../src/people
import ../../src/reservations { Consignment }
import ../../src/sets { ShownSet }
import ./layout { Field, Shell }
import ./rotor { Rotor }
import ./set_lists { ListButtons, OrderHeading, SetList, TickedSets }
import ./set_parts { SetTitle }

view ShippingScreen() at "/shipping" in Shell {
  live reserved = await Server.board.to_ship()
  live disabled_ids = await Server.people.disabled_ids()
  var shipping: SetList? = none

  action offer_certificate(number: Int, sequence: Int) {
    queue if running

    if await dialog.confirm(
      "Shipped as {shipment_number(number, sequence)}",
      "Its weight certificate is ready to print, and is also on the order's screen.",
      accept: "Open the certificate",
      decline: "Not now",
    ) {
      router.push("/orders/{number}/shipments/{sequence}")
    }
  }

  <title>"Shipping"</title>
  <hgroup><h1>"Shipping"</h1><p>"These sets are reserved, and ready to leave the yard."</p></hgroup>
  if @reserved.is_empty() {
    <p class="empty">"Nothing is ready. A set comes here once you confirm its blades."</p>
  }
  for order in by_order(@reserved) key order[0].set.number {
    <ReservedOrder order={order} disabled_ids={@disabled_ids} on.ship={@shipping = value}/>
  }
  if @shipping is some(list) {
    <ShipDialog
      list={list}
      on.shipped={
        @shipping = none
        offer_certificate(list.number, value)
      }
      on.close={@shipping = none}
    />
  }
}

fn by_order(reserved: [ReservedSet]) -> List<List<ReservedSet>> {
  var orders = Map<Int, List<ReservedSet>>()
  for item in reserved { orders.get_or_insert(item.set.number, []).push(item) }
  orders.values()
}

fn as_seen(set: ShownSet) -> SeenSet { SeenSet((set.number, set.position), set.pair, set.blades) }

fn is_within_spread(set: ShownSet) -> Bool { completes(set.pair, set.blades, set.allowed) }

view ReservedOrder(order: List<ReservedSet>, disabled_ids: List<Text>, on.ship: SetList) {
  live list = SetList {
    number: order[0].set.number,
    site: order[0].customer.site,
    allowed: order[0].set.allowed,
    sets: order.filter(item => is_within_spread(item.set)).map(item => as_seen(item.set)),
  }

  <section class="reserved-order" aria-label="Order {@list.number}">
    <OrderHeading number={@list.number} detail="{order.size.with_noun("set", "sets")} reserved">
      if @list.sets.size > 1 {
        <button aria-label="Ship together for order {@list.number}" on.click={on.ship(@list)}>
          "Ship together"
        </button>
      }
    </OrderHeading>
    <ol class="sets">
      for item in order key item.set.position {
        <ReservedCard
          set={item.set}
          model={item.model}
          customer={item.customer}
          disabled_ids={disabled_ids}
          on.ship={on.ship(SetList { ..@list, sets: [as_seen(item.set)] })}
        />
      }
    </ol>
  </section>
}

view ReservedCard(
  set: ShownSet,
  model: Str,
  customer: Customer,
  disabled_ids: List<Text>,
  on.ship,
) {
  live decision = calls.deciding_on(as_seen(set))
  live name = "set {set.position} of order {set.number}"
  live may_ship = is_within_spread(set)

  fn release() {
    detail = "Its blades go back to stock, and it keeps its place in line."
    if await dialog.confirm("Release {@name}?", detail, accept: "Release it") {
      await Server.reservations.release(@decision.seen)
    }
  }

  <li class="card set">
    <header class="row">
      <SetTitle
        number={set.number}
        position={set.position}
        is_replacement={set.pair is not none}
        customer={customer}
        disabled_ids={disabled_ids}
      />
      <span class="badge may-wrap">{model}</span>
      <button class="ghost" aria-label="Release {@name}" on.click={await release()}>
        "Release"
      </button>
      if @may_ship {
        <button class="primary" aria-label="Ship {@name}" on.click={on.ship()}>"Ship"</button>
      }
    </header>
    if not @may_ship {
      <p class="alert danger">"The spread has been tightened, so this set can't be shipped."</p>
    }
    <Rotor pair={set.pair} blades={set.blades} allowed={set.allowed}/>
    if not customer.note.is_blank() { <p class="note muted">"“{customer.note}”"</p> }
  </li>
}

// `on.shipped` is given the shipment's place in the order.
view ShipDialog(list: SetList, on.shipped: Int, on.close) {
  var unticked = List<Int>()
  live ticked = list.without(@unticked)

  fn ship(consignment: Consignment) {
    sequence = await Server.reservations.ship(@ticked, consignment)
    await on.shipped(sequence)
  }

  <dialog.Dialog class="set-list" aria-label="Shipment" on.close={on.close()}>
    // allow(unchecked-edit): the consignment starts blank, and replaces nothing.
    <form on.submit={await ship(form)}>
      <h2>"Ship order {list.number} to {list.site}?"</h2>
      <p>"Check that each ticked set's blades went on the truck. This can't be undone."</p>
      <TickedSets list={list} unticked={edit @unticked}/>
      <Field label="Consignment number (optional)" name="consignment" autocomplete="off" autofocus/>
      <ListButtons
        accept="Mark as shipped"
        ticked={@ticked.size}
        of={list.sets.size}
        on.cancel={on.close()}
      />
    </form>
  </dialog.Dialog>
}
