#!/usr/bin/env python3
"""Opens data that the last release before shipments wrote, adds a set to its order, and ships
a set that it had reserved.

In old_yard.tar.gz, Ann's order 1001 has set 1 shipped as consignment CMR 77, and set 2 reserved.
"""
from yard_server import serve, unpack


def serials(it):
    return [blade["serial"] for blade in it["blades"]]


def play(staff):
    was = staff.call("orders/one", number=1001)
    assert [(it["stage"], serials(it), it["allowed"]) for it in was["sets"]] == [
        ("shipped", ["B0", "B1", "B2"], 20), ("reserved", ["B50", "B52", "B54"], 20)]
    assert [line["text"] for line in was["history"]] == [
        "Admin reserved blades for set 1",
        "Admin shipped set 1 as consignment CMR 77",
        "Admin reserved blades for set 2"]
    assert staff.call("shipments/of_order", number=1001) == []

    [model] = staff.call("models/list")
    delivery = {"site": "Skerry", "note": ""}
    newer = staff.call("ordering/order_sets", model_id=model["id"], count=1, delivery=delivery)
    staff.call("ordering/add_sets", number=1001, last_seen=2, count=1)
    line = staff.call("board/for_model", id=model["id"])["queue"]
    assert [(it["number"], it["position"]) for it in line] == [(newer, 1), (1001, 3)]

    seen = {"number": 1001, "position": 2, "blades": was["sets"][1]["blades"]}
    staff.call("reservations/ship", seen=[seen], consignment="")
    [certificate] = staff.call("shipments/of_order", number=1001)
    assert certificate["sequence"] == 1 and certificate["total_weight"] == 30_156
    assert [(it["position"], serials(it)) for it in certificate["sets"]] == [
        (2, ["B50", "B52", "B54"])]

    now = staff.call("orders/one", number=1001)
    assert now["sets"][0] == was["sets"][0] and now["history"][:3] == was["history"]
    assert [line["text"] for line in now["history"][3:]] == [
        "Admin added set 3", "Admin shipped set 2 in shipment 1001-1"]


unpack("old_yard.tar.gz")
serve(play)
