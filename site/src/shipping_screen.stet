// The sets that are reserved, for staff to ship or release.
import calls
import locale
import widgets/dialog
import widgets/toasts
import ../../share/rotors { completes }
import ../../src/board { Customer }
import ../../src/people
import ../../src/reservations { Consignment }
import ../../src/sets { SeenSet, ShownSet }
import ./layout { DialogButtons, Field, Shell }
import ./rotor { Rotor }
import ./set_parts { SetTitle }

view ShippingScreen() at "/shipping" in Shell {
  live reserved = await Server.board.to_ship()
  live disabled_ids = await Server.people.disabled_ids()

  <title>"Shipping"</title>
  <hgroup><h1>"Shipping"</h1><p>"These sets are reserved, and ready to leave the yard."</p></hgroup>
  if @reserved.is_empty() {
    <p class="empty">"Nothing is ready. A set comes here once you confirm its blades."</p>
  }
  <ol class="sets">
    for item in @reserved key (item.set.number, item.set.position) {
      <ReservedCard
        set={item.set}
        model={item.model}
        customer={item.customer}
        disabled_ids={@disabled_ids}
      />
    }
  </ol>
}

view ReservedCard(set: ShownSet, model: Str, customer: Customer, disabled_ids: List<Text>) {
  live decision = calls.deciding_on(SeenSet {
    number: set.number,
    position: set.position,
    pair: set.pair,
    blades: set.blades,
  })

  live name = "set {set.position} of order {set.number}"
  live may_ship = completes(set.pair, set.blades, set.allowed)
  var is_shipping = false

  fn release() {
    detail = "Its blades go back to stock, and it keeps its place in line."
    if await dialog.confirm("Release {@name}?", detail, accept: "Release it") {
      await Server.reservations.release(@decision.seen)
    }
  }

  fn ship(consignment: Consignment) {
    done: Text = "Shipped {@name}."
    await Server.reservations.ship(@decision.seen, consignment)
    toasts.show(done, kind: :success)
  }

  <li class="card set">
    <header class="row">
      <SetTitle
        number={set.number}
        position={set.position}
        is_replacement={set.pair is not none}
        customer={customer}
        disabled_ids={disabled_ids}
      />
      <span class="badge">{model}</span>
      <button class="ghost" aria-label="Release {@name}" on.click={await release()}>
        "Release"
      </button>
      if @may_ship {
        <button class="primary" aria-label="Ship {@name}" on.click={@is_shipping = true}>
          "Ship"
        </button>
      }
    </header>
    if not @may_ship {
      <p class="alert danger">"The spread has been tightened, so this set can't be shipped."</p>
    }
    <Rotor pair={set.pair} blades={set.blades} allowed={set.allowed}/>
    if not customer.note.is_blank() { <p class="note muted">"“{customer.note}”"</p> }
    if @is_shipping {
      <dialog.Dialog aria-label="Shipment" on.close={@is_shipping = false}>
        <form on.submit={await ship(form)}>
          <h2>"Ship to {customer.site}?"</h2>
          <p>
            "Check that {locale.list(set.blades.map(blade => copy blade.serial))} went on the truck. This can't be undone."
          </p>
          <Field label="Consignment number (optional)" name="consignment" autocomplete="off"/>
          <DialogButtons accept="Mark as shipped" on.cancel={@is_shipping = false}/>
        </form>
      </dialog.Dialog>
    }
  </li>
}
