// What the server saves, and the rules that it follows. Rows are held in memory, and each change is
// synced to a log on disk before the reply is sent.
import unicode
import server/members
import server/private_rows { Private }
import server/saved_state
import server/store
import ../share/rotors { Pair }
import ../share/weights { Spread, Weight }
import ./roles { Role }

// A form shows the message that follows each `where`.
pub type UserName = Text
  where not it.is_blank() and it.char_count() <= 100, "Enter a name of up to 100 characters."

pub type ModelName = Text
  where not it.is_blank() and it.char_count() <= 40, "Enter a name of up to 40 characters."

// A design of blade. `nominal` is what one weighs on the drawing.
pub data Model { name: ModelName, nominal: Weight, spread: Spread }

pub data ModelIndexes { name: store.Index<Text> }

pub ModelIndexes is store.Indexes<Text, Model> {
  fn add_keys(edit self, _id: Text, model: Model) { @name.add_unique(unicode.name_key(model.name)) }
}

pub type HoldReason = Text
  where not it.is_blank() and it.char_count() <= 100, "Give a reason of up to 100 characters."

pub type BladeStatus = in_stock | on_hold(HoldReason)

pub data Blade {
  model_id: Text,
  weight: Weight,
  entered_at: Moment,
  status: BladeStatus = :in_stock,
}

pub fn Blade.hold_reason(self) -> Text? {
  if @status is :on_hold(reason) { reason } else { none }
}

pub type SiteName = Text
  where not it.is_blank() and it.char_count() <= 80, "Name the wind farm, in up to 80 characters."

pub type OrderNote = Text where it.char_count() <= 500, "Keep the note to 500 characters."

pub type Deed = pair_corrected(Pair) | canceled(positions: List<Int>)
pub data Event { at: Moment, user_id: Text, deed: Deed }

// The part of an order that only its buyer and the staff may read. What was ordered is in its sets.
pub data Order { site: SiteName, note: OrderNote, placed_at: Moment, history: List<Event> = [] }

pub data OrderIndexes { buyer: store.Index<Text> }

pub OrderIndexes is store.Indexes<Int, Private<Order>> {
  fn add_keys(edit self, _number: Int, order: Private<Order>) { @buyer.add(order.owner) }
}

// An order's number, and a set's position in it from 1. So keys sort from the oldest set.
pub type SetKey = (Int, Int)

pub type Stage = waiting | reserved | shipped | canceled

// The blades for one rotor: a replacement if there's a `pair` in service, and otherwise all three.
pub data BladeSet { model_id: Text, pair: Pair?, stage: Stage = :waiting }

// `waiting` is by model.
pub data SetIndexes { waiting: store.Index<Text> }

pub SetIndexes is store.Indexes<SetKey, BladeSet> {
  fn add_keys(edit self, _key: SetKey, set: BladeSet) {
    if set.stage is :waiting { @waiting.add(set.model_id) }
  }
}

pub type State {
  // By user id. Show these to others, and not email addresses.
  pub names: store.Table<Text, UserName> = store.Table(),
  pub models: store.Table<Text, Model, store.InMemory, ModelIndexes> = store.Table(),  // by id
  pub blades: store.Table<Text, Blade> = store.Table(),                                // by serial
  pub orders: store.Table<Int, Private<Order>, store.InMemory, OrderIndexes> = store.Table(),
  pub sets: store.Table<SetKey, BladeSet, store.InMemory, SetIndexes> = store.Table(),
}

pub State is store.Tables

// For an id that a saved row has. One that comes from a browser goes through access.stet.
pub fn State.model(self, id: Str) -> Model {
  @models.get(id) else panic("no model is ever removed")
}

pub fn State.sets_of(self, number: Int) -> List<BladeSet> { @sets.all().under(number).values() }

pub const database = saved_state.Database<State>.new()

// Users sign in with an email address that they've shown is theirs. Their session is in a cookie.
pub const store_options: saved_state.Options = saved_state.Options {
  members: members.Options {
    token_transport: :cookie,
    names: :confirmed_emails,
    top_role: Role.admin.rank(),  // so that an admin who leaves can be removed by another
  },
}

pub State is saved_state.Stored {
  keeps_members = true
  keeps_jobs = true
  staff_role = Role.staff.rank()  // The lowest rank for an export that takes `Staff`.

  // This runs after every change, whichever mutation or sign-up made it. If a rule is broken,
  // nothing is saved.
  fn rules(before: State, after: State, edit tx: saved_state.Tx) {
    State { names, models, blades, orders, sets } = after
    is_staff = tx.role >= Role.staff.rank()

    only_own_name = names.all_changes(before.names, (member_id, _, _) => member_id == tx.user_id)
    tx.guard_rule("only staff can set someone else's name", is_staff or only_own_name)

    yard_is_untouched = models.all_changes(before.models, (_, _, _) => false)
      and blades.all_changes(before.blades, (_, _, _) => false)
    tx.guard_rule("only staff change the yard", is_staff or yard_is_untouched)

    only_own_orders = orders.all_old_rows(before.orders, order => order.owner == tx.user_id)
      and orders.all_new_values(before.orders, order => order.owner, id => id == tx.user_id)
      and sets.all_changes(before.sets, (key, _, _) => orders.get(key.0)?.owner == tx.user_id)
    tx.guard_rule("a buyer only changes their own orders", is_staff or only_own_orders)
  }
}
