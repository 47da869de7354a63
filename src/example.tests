// The example in README.md, a step at a time.
import test_tabs { css, open_tab }
import server/scenarios
import ./helpers/forms { enter_by_form, sign_in_by_form }
import ./main { play }

test "an admin goes from an empty yard to a certificate" with scenarios, test_tabs {
  play(() => {
    tab = open_tab("/")
    sign_in_by_form(tab, "admin", "a-password")

    tab.click("Matching")
    tab.click("Add a model")
    tab.type("Name", "Tern 58")
    tab.type("Design weight (kg)", "10000")
    tab.type("Allowed spread (kg)", "20")
    tab.click("Save")

    tab.click("Orders")
    tab.click("Order blades")
    tab.type("Blade model", "Tern 58")
    tab.type("Wind farm and turbine", "Black Hill")
    tab.click("Place order")
    expect tab.texts(css("h1")) == ["Order 1001 · Black Hill"]

    tab.click("Blades")
    enter_by_form(tab, "B1", "10000")
    enter_by_form(tab, "B2", "10015")
    enter_by_form(tab, "B3", "10040")

    tab.click("Matching")
    expect tab.texts(css(".wanted div")) == ["Needs one blade of 9,995 to 10,020 kg"]

    tab.click("Blades")
    enter_by_form(tab, "B4", "10005")
    expect tab.is_visible(
      "B4 entered as Tern 58 at 10,005 kg. That completes a set for order 1001."
    )

    tab.click("Matching")
    tab.click("Open Tern 58")
    expect tab.texts(css("li.new small, .gauge")) == ["B1", "B4", "B2", "Spread 15 of 20 kg"]
    tab.click("Confirm set 1 of order 1001")

    tab.click("Shipping")
    tab.click("Ship set 1 of order 1001")
    tab.click("Mark as shipped")
    tab.click("Open the certificate")
    expect tab.texts(css("h1, li.new small, .total"))
      == ["Weight certificate 1001-1", "B1", "B4", "B2", "3 blades shipped, weighing 30,020 kg"]
  })
}
