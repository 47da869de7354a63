import test_tabs { css }
import server/scenarios
import ./helpers/steps { add_model, set_spread }
import ./helpers/users { joined, signed_in }
import ./main { play }

test "staff add a model, and are told of a taken name or an absurd spread"
    with scenarios, test_tabs {
  play(() => {
    yard = signed_in("admin")
    _ = add_model(yard, "Tern 58")
    tab = yard.open_tab("/")
    tab.click("Add a model")
    tab.type("Name", "tern 58")
    tab.type("Design weight (kg)", "14200")
    tab.type("Allowed spread (kg)", "1420.1")
    tab.click("Save")
    expect tab.is_visible("There's already a model with that name.")
    tab.type("Name", "Gannet 74")
    tab.click("Save")
    expect tab.is_visible("The spread can be at most 1,420 kg, a tenth of the design weight.")
    tab.type("Allowed spread (kg)", "35.5")
    tab.click("Save")
    expect tab.texts(css(".model h2")) == ["Gannet 74", "Tern 58"]
    expect tab.is_visible("About 14,200 kg · spread up to 35.5 kg")
  })
}

test "a buyer sees the models, but can't add one or change its spread" with scenarios {
  play(() => {
    (id, ann) = (add_model(signed_in("admin")), joined("ann"))
    expect add_model(ann, "Mine") fails e and e.kind is :forbidden
    expect set_spread(ann, id, 500) fails e and e.kind is :forbidden
    expect ann.send(Server.models.list()).map(it => it.details.spread) == [20]
  })
}

test "an edit from an old screen doesn't undo a colleague's" with scenarios {
  play(() => {
    yard = signed_in("admin")
    id = add_model(yard)
    seen = copy yard.send(Server.models.list())[0].details
    set_spread(yard, id, 15)
    expect yard.send(Server.models.update(id, Edit.of(seen, Details {
      ..seen,
      spread: 30,
    }))) fails _

    expect yard.send(Server.models.list())[0].details.spread == 15
  })
}
