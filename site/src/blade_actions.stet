// What staff can do to a blade that hasn't been reserved.
import calls
import editing { Draft }
import icons { Icon }
import widgets/dialog
import widgets/menus
import ../../src/blades { HoldReason, SeenBlade }
import ../../src/register { ListedBlade }
import ./layout { DialogButtons, Field }

pub view BladeActions(blade: ListedBlade) {
  live decision =
    calls.deciding_on(SeenBlade { serial: blade.serial, weight: blade.weight, hold: blade.hold })
  var is_reweighing = false
  var is_holding = false

  fn remove() {
    detail = "Do this if it was scrapped, or entered by mistake."
    if await dialog.confirm(
      "Remove {blade.serial}?",
      detail,
      accept: "Remove it",
      is_destructive: true,
    ) {
      await Server.blades.remove(@decision.seen)
    }
  }

  <menus.Menu aria-label="Change {blade.serial}" class="ghost icon small">
    view label() { <Icon name={icons.ellipsis}/> }
    <menus.MenuItem on.click={@is_reweighing = true}>"Correct the weight"</menus.MenuItem>
    if blade.hold is none {
      <menus.MenuItem on.click={@is_holding = true}>"Put on hold"</menus.MenuItem>
    } else {
      <menus.MenuItem on.click={await Server.blades.return_to_stock(@decision.seen)}>
        "Return to stock"
      </menus.MenuItem>
    }
    <menus.MenuItem on.click={await remove()}>"Remove"</menus.MenuItem>
  </menus.Menu>
  if @is_reweighing {
    <ReweighDialog blade={blade} on.close={@is_reweighing = false}/>
  }
  if @is_holding {
    <HoldDialog
      serial={blade.serial}
      on.hold={await Server.blades.hold(@decision.seen, value)}
      on.close={@is_holding = false}
    />
  }
}

view ReweighDialog(blade: ListedBlade, on.close) {
  var draft = Draft.of(blade.weight)

  <dialog.Dialog aria-label="Reweigh {blade.serial}" on.close={on.close()}>
    <form
      edits={edit @draft}
      key={blade.serial}
      on.submit={
        await Server.blades.reweigh(blade.serial, form)
        on.close()
      }
    >
      <h2>"Reweigh {blade.serial}"</h2>
      <Field label="Correct weight (kg)" value={edit @draft} inputmode="decimal" required/>
      <DialogButtons accept="Save" on.cancel={on.close()}/>
    </form>
  </dialog.Dialog>
}

view HoldDialog(serial: Str, on.hold: HoldReason, on.close) {
  fn hold(reason: HoldReason) {
    await on.hold(reason)
    await on.close()
  }

  <dialog.Dialog aria-label="Hold {serial}" on.close={on.close()}>
    <form on.submit={await hold(form)}>
      <h2>"Put {serial} on hold"</h2>
      <p class="muted">"It won't be proposed for any set until it's returned to stock."</p>
      <Field label="Reason" name="reason" required autocomplete="off"/>
      <DialogButtons accept="Hold it" on.cancel={on.close()}/>
    </form>
  </dialog.Dialog>
}
