// Each time that some of an order's sets leave the yard is a shipment, with a weight certificate.
import calls
import server/backend { User }
import server/private_rows { Private }
import ../share/rotors { Pair, Weighed, completes }
import ../share/seen_sets { SeenSet }
import ../share/weights { Kg, Spread, Weight, kg }
import ../share/wording { naming_sets }
import ./access
import ./account
import ./fairness
import ./history
import ./privacy { outcome }
import ./rules { is_shipped_in }
import ./sets { differ_only_in, is_as_seen, positions_of }
import ./state { BladeSet, Consignment, Model, SetKey, Shipment, ShipmentKey, State }

// ## Shipping

// Ships one or more of an order's sets, or else none. Returns the shipment's place in the order.
pub fn ship(
  edit db: State,
  user: User,
  now: Moment,
  seen: [SeenSet],
  consignment: Consignment,
) -> Int {
  claim if succeeds { ships_just(seen, result, old db, db) }

  model_id = access.model_of_chosen(db, user, seen)
  (number, model) = (seen[0].number, db.model(model_id))
  check_ready(db, model_id, model.spread, seen)

  sequence = add(edit db, user, now, number, model, consignment)
  spec earlier = db.sets
  for done, one in seen {
    invariant differ_only_in(seen[..done], earlier, db.sets)
    invariant every other in seen[..done] {
      earlier.row(other.key()) is some(was)
        and db.sets.row(other.key()) is some(set)
        and identical(set, BladeSet {
          ..was,
          stage: :shipped,
          shipped_within: model.spread,
          shipment: sequence,
        })
    }

    set = db.sets.get(one.key()) else panic("it's reserved")
    db.sets.put(one.key(), BladeSet {
      ..set,
      stage: :shipped,
      shipped_within: model.spread,
      shipment: sequence,
    })
  }

  history.record(
    edit db,
    user,
    now,
    number,
    :shipment_made(sequence, positions_of(seen), consignment),
  )
  prove db.sets.row(seen[0].key())?.shipment == sequence
  prove db.sets_of(number).any(((_, set)) => set.shipment == sequence)
  sequence
}

// Each set leaves in this shipment with what staff were looking at, and no other set changes. So
// its certificate has those sets and no others.
pub spec fn ships_just(seen: [SeenSet], sequence: Int, before: State, after: State) -> Bool {
  first = seen.first() else return false
  (every one in seen {
    after.sets.row(one.key()) is some(saved)
      and is_as_seen(saved, one, :shipped)
      and one.number == first.number
      and saved.shipment == sequence
      and saved.shipped_within == after.models.row(saved.model_id)?.spread
  })
    and differ_only_in(seen, before.sets, after.sets)
    and if rules.shipments_have_no_gaps(before) {
      every key: SetKey {
        is_shipped_in(after, key, (first.number, sequence)) == seen.any(one => one.key() == key)
      }
    }
}

// Refuses a shipment if any of its sets can't leave, and names them all.
fn check_ready(db: State, model_id: Str, allowed: Spread, seen: [SeenSet]) {
  claim succeeds == every one in seen {
    is_reserved_as_seen(db, model_id, one) and completes(one.pair, one.blades, allowed)
  }

  changed = seen.filter(one => not is_reserved_as_seen(db, model_id, one))
  too_wide =
    seen.filter(one => not changed.has(one) and not completes(one.pair, one.blades, allowed))
  if changed.is_empty() and too_wide.is_empty() { return }

  var reasons = List<Text>()
  if not changed.is_empty() {
    verb = if changed.size == 1 { "isn't" } else { "aren't" }
    reasons.push("{naming_sets(positions_of(changed))} {verb} reserved with the blades shown")
  }

  if not too_wide.is_empty() {
    verb = if too_wide.size == 1 { "is" } else { "are" }
    reasons.push(
      "{naming_sets(positions_of(too_wide))} {verb} outside the {kg(allowed)} spread that's now allowed"
    )
  }

  fail calls.invalid("Nothing was shipped, since {reasons.join(", and ")}.")
}

fn is_reserved_as_seen(db: State, model_id: Str, seen: SeenSet) -> Bool {
  db.sets.get(seen.key()) is some(set)
    and set.stage is :reserved
    and set.model_id == model_id
    and set.pair == seen.pair
    and set.blades == seen.blades
}

// Saves the order's next shipment, and returns its place among them.
fn add(
  edit db: State,
  user: User,
  now: Moment,
  number: Int,
  model: Model,
  consignment: Consignment,
) -> Int {
  access.OwnedOrder { buyer_id, order } = access.order(db, user, number)
  sequence = next_sequence(db, number)
  shipment = Shipment {
    shipped_at: now,
    consignment,
    shipper: account.name_of(db, user.id),
    site: order.site,
    buyer: account.name_of(db, buyer_id),
    model: model.name,
    nominal: model.nominal,
  }

  db.shipments.insert((number, sequence), Private(buyer_id, shipment))
  sequence
}

fn next_sequence(db: State, number: Int) -> Int {
  claim result == 1 or db.shipments.row((number, result - 1)) is not none
  claim db.shipments.row((number, result)) is none

  (_, last) = db.shipments.all().under(number).reversed().limit(1).keys().first() else return 1
  last + 1
}

// ## Certificates

pub data CertifiedSet { key position: Int, pair: Pair?, blades: List<Weighed>, allowed: Spread }

// The count and the total leave out any pair in service.
pub data Certificate {
  key sequence: Int,
  shipped_at: Moment,
  consignment: Text,
  shipper: Text,
  site: Text,
  buyer: Text,
  model: Text,
  nominal: Weight,
  sets: List<CertifiedSet>,
  blade_count: Int,
  total_weight: Kg,
}

export query certificate(user: User, db: State, number: Int, sequence: Int) -> Certificate {
  // It has just the sets that left in this shipment, in order, and as they're saved.
  claim if succeeds {
    every position: Int {
      result.sets.any(set => set.position == position)
        == (db.sets.row((number, position))?.shipment == sequence)
    }
  }

  claim if succeeds {
    every i in 1..result.sets.size { result.sets[i - 1].position < result.sets[i].position }
  }

  claim if succeeds {
    every set in result.sets {
      db.sets.row((number, set.position)) is some(saved)
        and saved.stage is :shipped
        and (saved.pair, saved.blades) == (set.pair, set.blades)
        and saved.shipped_within == set.allowed
    }
  }

  // The count and the total are of those sets' new blades.
  claim if succeeds {
    result.blade_count == result.sets.sum(set => set.blades.size)
      and result.total_weight.units == result.sets.sum(set => fairness.total(set.blades))
  }

  find_certificate(db, user, (number, sequence))
    else fail calls.not_found("There's no such shipment.")
}

pub fn find_certificate(db: State, user: User, key: ShipmentKey) -> Certificate? {
  certify(key.1, try access.find_shipment(db, user, key), sets_shipped_in(db, key))
}

fn sets_shipped_in(db: State, shipment: ShipmentKey) -> List<(SetKey, BladeSet)> {
  claim every j in 0..result.size {
    every i in 0..j { result[i].0 < result[j].0 }
  }

  claim every (key, set) in result {
    is_shipped_in(db, key, shipment) and identical(db.sets.row(key), some(set))
  }

  claim every key: SetKey {
    not is_shipped_in(db, key, shipment) or any row in result { row.0 == key }
  }

  db.sets_of(shipment.0).filter(((_, set)) => set.shipment == shipment.1)
}

// Gives the order's first shipment first.
export query of_order(user: User, db: State, number: Int) -> List<Certificate> {
  _ = access.order(db, user, number)
  keys_of(db, number).map(key => find_certificate(db, user, key)).filter_map(found => found)
}

pub fn keys_of(db: State, number: Int) -> List<ShipmentKey> {
  claim every j in 0..result.size {
    every i in 0..j { result[i] < result[j] }
  }

  claim every key: ShipmentKey {
    result.has(key) == (key.0 == number and db.shipments.row(key) is not none)
  }

  db.shipments.all().under(number).keys()
}

// This is given only rows that never change, and so can't show a later edit.
fn certify(sequence: Int, shipment: Shipment, sets: [(SetKey, BladeSet)]) -> Certificate {
  Shipment { shipped_at, consignment, shipper, site, buyer, model, nominal } = shipment
  certified = sets.map(((key, set)) => CertifiedSet {
    position: key.1,
    pair: set.pair,
    blades: set.blades,
    allowed: set.shipped_within else panic("it's in a shipment"),
  })

  Certificate {
    sequence,
    shipped_at,
    consignment,
    shipper,
    site,
    buyer,
    model,
    nominal,
    sets: certified,
    blade_count: certified.sum(set => set.blades.size),
    total_weight: Kg.units(certified.sum(set => set.blades.sum(blade => blade.weight.units))),
  }
}

// The harm that the store's rules for shipments are to prevent. Whoever could open a certificate
// gets the same one after any change, since state.stet proves this condition of them all. Nothing
// calls this.
pub fn a_certificate_never_changes(
  user: User,
  before: State,
  after: State,
  key: ShipmentKey,
) -> ProofOnly<Bool> fails nothing {
  claim if rules.certified_rows_are_kept(before, after) { result }

  first = outcome(() => certificate(user, before, key.0, key.1))
  second = outcome(() => certificate(user, after, key.0, key.1))
  proof if rules.certified_rows_are_kept(before, after) and first is :replied(_) {
    has_same_sets(before, after, key)
  }

  proof_only(first is :refused(_) or identical(first, second))
}

proof fn has_same_sets(before: State, after: State, shipment: ShipmentKey) {
  require before.shipments.row(shipment) is not none and before.orders.row(shipment.0) is not none
  require rules.certified_rows_are_kept(before, after)
  claim identical(sets_shipped_in(before, shipment), sets_shipped_in(after, shipment))

  spec (earlier, later) = (sets_shipped_in(before, shipment), sets_shipped_in(after, shipment))
  prove every row in earlier {
    any other in later { identical(row, other) }
  }

  prove every row in later {
    any other in earlier { identical(row, other) }
  }

  same_members_sorted(earlier, later, (a, b) => a.0 < b.0)
}
