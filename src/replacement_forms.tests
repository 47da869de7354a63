// The range that New order and "Correct the weights" show for a replacement.
import test_tabs { BrowserTab, css }
import server/scenarios { TestClient }
import ../share/weights { Kg, Weight }
import ./helpers/steps { buy_replacement, set_design_weight }
import ./helpers/users { joined, signed_in }
import ./helpers/yards { with_stock_and_no_orders }
import ./main { play }
import ./models { Details }

fn replacement_form(buyer: TestClient) -> BrowserTab {
  tab = buyer.open_tab("/new-order?kind=replacement")
  tab.type("Blade model", "Tern 58")
  tab
}

fn correction_form(staff: TestClient, number: Int) -> BrowserTab {
  tab = staff.open_tab("/orders/{number}")
  tab.click("Correct the weights")
  tab
}

// Types a pair into either form, and returns any range that it then shows.
fn promised_by(form: BrowserTab, first: Kg, second: Kg) -> List<Text> {
  form.type("First remaining blade (kg)", "{first}")
  form.type("Second remaining blade (kg)", "{second}")
  form.texts(css("form .alert.success"))
}

test "the forms for a replacement only promise weights that can be entered"
    with scenarios, test_tabs {
  play(() => {
    (yard, ann, tern) = with_stock_and_no_orders()
    number = buy_replacement(ann, tern, 10_000, 10_001)
    form = if each(true, false) { replacement_form(ann) } else { correction_form(yard, number) }
    expect promised_by(form, 8_000, 8_005) == ["Your replacement will weigh 8,000 to 8,020 kg."]
    expect promised_by(form, 11_995, 12_000) == ["Your replacement will weigh 11,980 to 12,000 kg."]
    expect promised_by(form, 10_000, 10_005) == ["Your replacement will weigh 9,985 to 10,020 kg."]
    expect promised_by(form, 10.5, 10.5) == []
    expect promised_by(form, 7_990, 8_005) == []
    expect promised_by(form, 100_000, 100_000) == []
    expect promised_by(form, 10_000, 10_021) == []
  })
}

test "a saved pair that couldn't be ordered now keeps its range, though the form shows none"
    with scenarios, test_tabs {
  play(() => {
    (yard, ann, tern) = with_stock_and_no_orders()
    number = buy_replacement(ann, tern, 8_000, 8_005)
    set_design_weight(yard, tern, 10_010)

    form = correction_form(yard, number)
    expect promised_by(form, 8_000, 8_005) == []
    expect promised_by(form, 8_008, 8_010) == ["Your replacement will weigh 8,008 to 8,028 kg."]
    expect ann.open_tab("/orders/{number}").texts(css("li.missing strong")) == ["8,008 to 8,020 kg"]
  })
}

// The lightest or the heaviest blade that can be entered, for a design weight.
table Limit | nominal: Weight | weight: Kg {
  lightest  | 10_000          | 8_000
  heaviest  | 10_000          | 12_000
  rounded   | 9_990.4         | 7_992.4
  small     | 200             | 160
}

// Tenths of a kilogram from a Limit.
type NearAnEnd = Int where -300 <= it <= 300

test "both forms show the range that the order's screen would, and none if there could be no order" (
  limit: Limit,
  first: NearAnEnd,
  second: NearAnEnd,
) with scenarios, test_tabs {
  play(() => {
    (yard, ann) = (signed_in("admin"), joined("ann"))
    (nominal, end) = (limit.nominal, limit.weight)
    tern = yard.send(Server.models.add(Details { name: "Tern 58", nominal, spread: 20 }))
    forms = [
      replacement_form(ann),
      correction_form(yard, buy_replacement(ann, tern, nominal, nominal)),
    ]
    (one, other) = (end + Kg.units(first), end + Kg.units(second))
    number: Int? = buy_replacement(ann, tern, one, other) catch e {
      expect e.kind is :invalid
      none
    }

    shown: List<Text> = if number is some(placed) {
      ann.open_tab("/orders/{placed}").texts(css("li.missing strong"))
    } else {
      []
    }

    for form in forms {
      expect promised_by(form, one, other)
        == shown.map(range => "Your replacement will weigh {range}.")
    }
  })
}
