// What the dialogs of every screen do with keys that are pressed as soon as they open.
import test_tabs { BrowserTab, css }
import server/scenarios
import ../share/weights { Kg }
import ./helpers/readings { find_blade, pair_of, proposal, sets_in }
import ./helpers/steps { buy_replacement, buy_sets }
import ./helpers/yards { with_stock_and_no_orders }
import ./main { play }
import ./reservations

// Presses each of these keys wherever the focus is, and then Enter. `type` would replace whatever
// was in the field.
fn key_in(tab: BrowserTab, keys: Str) {
  for key in keys.chars { tab.press("{key}") }
  tab.press("enter")
}

test "what's typed straight after opening the form is the whole number" with scenarios, test_tabs {
  play(() => {
    (_, ann, tern) = with_stock_and_no_orders()
    tab = ann.open_tab("/orders/{buy_sets(ann, tern, 2)}")
    tab.click("Add sets")
    key_in(tab, "")
    expect sets_in(ann).size == 2
    key_in(tab, "2")
    expect sets_in(ann).size == 4
    tab.click("Add sets")
    key_in(tab, "12")
    expect sets_in(ann).size == 16
  })
}

type Leaving = cancel | escape | reload | go_back | refused | saved
type KeyedCount = Int where 1 <= it <= 40

test "the sets that are keyed in are added, however the form was last left" (count: KeyedCount)
    with scenarios, test_tabs {
  play(() => {
    (_, ann, tern) = with_stock_and_no_orders()
    tab = ann.open_tab("/orders/{buy_sets(ann, tern)}")
    tab.click("Add sets")
    tab.press("3")
    match each(Leaving.all) {
      :cancel => tab.click(css("dialog button", text: "Cancel"))
      :escape => tab.press("escape")
      :reload => tab.reload()
      :go_back => {
        tab.visit("/orders")
        tab.back()
      }
      :refused => {
        key_in(tab, "33")
        tab.press("escape")
      }
      :saved => tab.press("enter")
    }

    before = sets_in(ann).size
    tab.click("Add sets")
    key_in(tab, "{count}")
    expect sets_in(ann).size == before + count
  })
}

test "each form that asks for something new opens on an empty field" with scenarios, test_tabs {
  play(() => {
    (yard, ann, tern) = with_stock_and_no_orders()
    _ = buy_sets(ann, tern, 2)
    yard.send(Server.reservations.confirm(proposal(yard, tern)))
    (address, clicks) = each(
      ("/orders/1001", "Add sets"),
      ("/matching", "Add a model"),
      ("/blades", "Change B50/Put on hold"),
      ("/shipping", "Ship set 1 of order 1001"),
    )
    tab = yard.open_tab(address)
    for label in clicks.split('/') { tab.click(label) }
    tab.press("7")
    expect tab.value(css("input:focus")) == "7"
  })
}

// These forms open on the weight that's being corrected, which is there to be edited.
test "a weight that's keyed in beside a saved one isn't saved as a third"
    with scenarios, test_tabs {
  play(() => {
    (yard, ann, tern) = with_stock_and_no_orders()
    keys = each("1", "5", "10005", "10005.5")
    order = yard.open_tab("/orders/{buy_replacement(ann, tern, 10_000, 10_001)}")
    order.click("Correct the weights")
    key_in(order, keys)
    register = yard.open_tab("/blades")
    register.click("Change B0")
    register.click("Correct the weight")
    key_in(register, keys)
    for saved in [pair_of(ann, 1001).first, find_blade(yard, "B0").weight] {
      expect saved == 10_000 or saved == Kg.read(keys)
    }
  })
}
