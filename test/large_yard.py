#!/usr/bin/env python3
"""Opens the board, enters a blade and confirms a set, with up to 1,000 blades and 500 waiting sets.
Then it confirms and ships 50 sets together, and enters blades and adds sets behind a line of 8,050.

It prints how long each took, fails if that's too long, and checks the board. Weights here are in
tenths of a kilogram.
"""
import itertools, random
from yard_server import joined, serve

NOMINAL, ALLOWED = 100_000, 200
DELIVERY = {"site": "Black Hill", "note": ""}
PROMPT_SECONDS = 1.5


def ordinary_yard():
    rng = random.Random(1)
    pairs = [(at, at + rng.randrange(100)) for at in rng.choices(range(3_000), k=250)]
    return rng.choices(range(3_000), k=1_000), rng.sample(pairs + [None] * 250, 500)


def chained_yard():
    """Each full set wants the blade that the next one gives back."""
    trios = [at * 150 + offset for at in range(1, 101) for offset in range(3)]
    return [0] + trios + [-300 - at * 10 for at in range(699)], [None] * 500


def crowded_yard():
    """Weights follow a bell curve, and replacements want nearly all of the stock."""
    rng = random.Random(1)
    weights = [round(rng.gauss(0, 300)) for _ in range(950)]
    pairs = [(at, at + rng.randrange(100)) for at in weights[500:]]
    return weights[:500], rng.sample(pairs + [None] * 50, 500)


def drawn_yard(rng, replacements, are_alike):
    """The stock is about what the queue needs, since that leaves the most to work out."""
    width = rng.choice([30, 300, 1_000])
    blades = min(1_000, replacements + 3 * (500 - replacements) - rng.randrange(40))
    centers = [0 if are_alike else round(rng.gauss(0, width)) for _ in range(replacements)]
    queue = [(at, at + rng.randrange(10)) for at in centers] + [None] * (500 - replacements)
    return [round(rng.gauss(0, width)) for _ in range(blades)], rng.sample(queue, 500)


def details(name, allowed):
    return {"name": name, "nominal": NOMINAL / 10, "spread": allowed / 10}


def fill(staff, buyers, name, stock, queue):
    model = staff.call("models/add", details=details(name, ALLOWED))
    lines = [f"{name}-{i} {(NOMINAL + offset) / 10}" for i, offset in enumerate(stock)]
    for start in range(0, len(lines), 200):
        staff.call("blades/add_many", model_id=model, lines="\n".join(lines[start:start + 200]))
    for pair in queue:
        if pair is None:
            next(buyers).call("ordering/order_sets", model_id=model, count=1, delivery=DELIVERY)
        else:
            kept = {"first": (NOMINAL + pair[0]) / 10, "second": (NOMINAL + pair[1]) / 10}
            next(buyers).call(
                "ordering/order_replacement", model_id=model, pair=kept, delivery=DELIVERY)
    return model


def proposed(board):
    return [queued for queued in board["queue"] if "proposed" in queued["outlook"]]


def tenths(weights):
    return [round(weight * 10) for weight in weights]


def spread(weights):
    return max(weights) - min(weights)


def check(board):
    serials = [blade["serial"] for it in proposed(board) for blade in it["outlook"]["proposed"]]
    assert len(serials) == len(set(serials)), "a blade is in two proposals"
    spare = tenths(blade["weight"] for blade in board["stock"] if blade["serial"] not in serials)
    rotors = [
        (tenths(it.get("pair", {}).values()), tenths(b["weight"] for b in it["outlook"]["proposed"]))
        for it in proposed(board)
    ]

    for kept, own in rotors:
        assert len(kept + own) == 3 and spread(kept + own) <= ALLOWED
        pool = sorted(own + spare)
        choices = [pool[at:at + len(own)] for at in range(len(pool) - len(own) + 1)]
        best = min((spread(kept + choice), sum(choice)) for choice in choices)
        assert (spread(kept + own), sum(own)) == best, f"spare blades would improve {kept} {own}"

    # Each is a proposed blade's weight, the other two on its rotor, and its set.
    blades = [(weight, kept + own[:at] + own[at + 1:], place)
              for place, (kept, own) in enumerate(rotors) for at, weight in enumerate(own)]
    for (ours, our_mates, us), (theirs, their_mates, them) in itertools.combinations(blades, 2):
        assert not (
            us != them
            and spread(our_mates + [theirs]) < spread(our_mates + [ours])
            and spread(their_mates + [ours]) < spread(their_mates + [theirs])
        ), f"{rotors[us]} and {rotors[them]} have each other's blades"


def check_boards(staff, buyers):
    yards = {"ORDINARY": ordinary_yard(), "CHAINED": chained_yard(), "CROWDED": crowded_yard()}
    for name, (stock, queue) in yards.items():
        print(name)
        model = fill(staff, buyers, name, stock, queue)
        staff.timed("blades/add", model_id=model, serial=f"{name}-NEW", weight=NOMINAL / 10 + 50)
        board = staff.timed("board/for_model", id=model)
        assert (len(board["stock"]), len(board["queue"])) == (len(stock) + 1, 500)
        assert staff.call("board/for_model", id=model) == board

        last = proposed(board)[-1]
        blades = last["outlook"]["proposed"]
        seen = {"number": last["number"], "position": last["position"], "blades": blades}
        staff.timed("reservations/confirm", seen={**seen, "pair": last.get("pair")})
        after = staff.call("board/for_model", id=model)
        assert after["stock"] == [blade for blade in board["stock"] if blade not in blades]
        check(board)
        check(after)


def time_drawn_yards(staff, buyers):
    rng = random.Random(1)
    for i, shape in enumerate(itertools.product([100, 250, 480], [False, True])):
        name, allowed = f"DRAWN{i}", ALLOWED
        model = fill(staff, buyers, name, *drawn_yard(rng, *shape))
        for next_allowed in [20, 200, 5_000]:
            print(f"{name}, with a spread of {next_allowed / 10} kg")
            change = {"was": details(name, allowed), "now": details(name, next_allowed)}
            staff.call("models/update", id=model, change=change)
            allowed = next_allowed
            serial = f"{name}/{allowed}"
            staff.timed("blades/add", model_id=model, serial=serial, weight=NOMINAL / 10)
            staff.timed("board/for_model", id=model)


def time_whole_order(staff):
    print("WHOLE")
    model = fill(staff, None, "WHOLE", [0] * 1_000, [])
    farms = itertools.cycle([joined(f"whole{i}") for i in range(3)])
    oldest, *_ = [
        next(farms).call("ordering/order_sets", model_id=model, count=50, delivery=DELIVERY)
        for _ in range(10)]
    board = staff.timed("board/for_model", id=model)
    seen = [{"number": oldest, "position": it["position"], "blades": it["outlook"]["proposed"]}
            for it in proposed(board) if it["number"] == oldest]
    staff.timed("reservations/confirm_together", 1, seen=seen)
    after = staff.call("board/for_model", id=model)
    assert [(it["number"], it["position"]) for it in proposed(after)] == [
        (it["number"], it["position"]) for it in proposed(board)[50:]]

    assert staff.timed("reservations/ship", 1, seen=seen, consignment="TRK-7") == 1
    certificate = staff.timed("shipments/certificate", 1, number=oldest, sequence=1)
    assert [it["position"] for it in certificate["sets"]] == list(range(1, 51))
    assert [it["blades"] for it in certificate["sets"]] == [it["blades"] for it in seen]
    assert (certificate["blade_count"], certificate["total_weight"]) == (150, 1_500_000)


def time_long_line(staff):
    print("LONG")
    strangers = itertools.cycle([joined(f"stranger{i}") for i in range(40)])
    farm = joined("farm")
    buyers = itertools.chain([farm] * 50, strangers)
    model = fill(staff, buyers, "LONG", [0] * 1_000, [None] * 50 + [(0, 0)] * 8_000)
    staff.timed("blades/add", PROMPT_SECONDS, model_id=model, serial="LONG-NEW", weight=10_005)
    lines = "\n".join(f"LONG-LIST-{i} 10005" for i in range(200))
    staff.timed("blades/add_many", PROMPT_SECONDS, model_id=model, lines=lines)

    oldest = farm.call("orders/list", query={"sort": "title"})["rows"][0]["number"]
    farm.timed("ordering/add_sets", PROMPT_SECONDS, number=oldest, last_seen=1, count=49)
    in_line = farm.timed("orders/sets_ahead", PROMPT_SECONDS, number=oldest)
    assert [it["ahead"] for it in in_line] == [0] + [8_049] * 49

    people = staff.timed("people/list", PROMPT_SECONDS)
    assert [it["sets_waiting"] for it in people if "stranger" in it["name"]] == [200] * 40

    stranger = next(it["id"] for it in people if "stranger" in it["name"])
    staff.call("people/set_disabled", id=stranger, is_disabled=True)
    assert staff.timed("people/disabled_ids", PROMPT_SECONDS) == [stranger]
    staff.timed("ordering/clear_account", PROMPT_SECONDS, seen={"id": stranger, "sets_waiting": 200})
    assert [it["sets_waiting"] for it in staff.call("people/list")] == [
        0 if it["id"] == stranger else it["sets_waiting"] for it in people]


def play(staff):
    buyers = itertools.cycle([staff] + [joined(f"buyer{i}") for i in range(23)])
    time_drawn_yards(staff, buyers)
    check_boards(staff, buyers)
    time_whole_order(staff)
    time_long_line(staff)


serve(play)
