// What the server saves, and the rules that it follows. Rows are held in memory, and each change is
// synced to a log on disk before the reply is sent.
import unicode
import server/members
import server/saved_state
import server/store
import ../share/weights { Spread, Weight }
import ./roles { Role }

// A form shows the message that follows each `where`.
pub type UserName = Text
  where not it.is_blank() and it.char_count() <= 100, "Enter a name of up to 100 characters."

pub type ModelName = Text
  where not it.is_blank() and it.char_count() <= 40, "Enter a name of up to 40 characters."

// A design of blade. `nominal` is what one weighs on the drawing.
pub data Model { name: ModelName, nominal: Weight, spread: Spread }

pub data ModelIndexes { name: store.Index<Text> }

pub ModelIndexes is store.Indexes<Text, Model> {
  fn add_keys(edit self, _id: Text, model: Model) { @name.add_unique(unicode.name_key(model.name)) }
}

pub type HoldReason = Text
  where not it.is_blank() and it.char_count() <= 100, "Give a reason of up to 100 characters."

pub type BladeStatus = in_stock | on_hold(HoldReason)

pub data Blade {
  model_id: Text,
  weight: Weight,
  entered_at: Moment,
  status: BladeStatus = :in_stock,
}

pub fn Blade.hold_reason(self) -> Text? {
  if @status is :on_hold(reason) { reason } else { none }
}

pub type State {
  // By user id. Show these to others, and not email addresses.
  pub names: store.Table<Text, UserName> = store.Table(),
  pub models: store.Table<Text, Model, store.InMemory, ModelIndexes> = store.Table(),  // by id
  pub blades: store.Table<Text, Blade> = store.Table(),                                // by serial
}

pub State is store.Tables

// For an id that a saved row has. One that comes from a browser goes through access.stet.
pub fn State.model(self, id: Str) -> Model {
  @models.get(id) else panic("no model is ever removed")
}

pub const database = saved_state.Database<State>.new()

// Users sign in with an email address that they've shown is theirs. Their session is in a cookie.
pub const store_options: saved_state.Options = saved_state.Options {
  members: members.Options {
    token_transport: :cookie,
    names: :confirmed_emails,
    top_role: Role.admin.rank(),  // so that an admin who leaves can be removed by another
  },
}

pub State is saved_state.Stored {
  keeps_members = true
  keeps_jobs = true
  staff_role = Role.staff.rank()  // The lowest rank for an export that takes `Staff`.

  // This runs after every change, whichever mutation or sign-up made it. If a rule is broken,
  // nothing is saved.
  fn rules(before: State, after: State, edit tx: saved_state.Tx) {
    State { names, models, blades } = after
    is_staff = tx.role >= Role.staff.rank()

    only_own_name = names.all_changes(before.names, (member_id, _, _) => member_id == tx.user_id)
    tx.guard_rule("only staff can set someone else's name", is_staff or only_own_name)

    yard_is_untouched = models.all_changes(before.models, (_, _, _) => false)
      and blades.all_changes(before.blades, (_, _, _) => false)
    tx.guard_rule("only staff change the yard", is_staff or yard_is_untouched)
  }
}
