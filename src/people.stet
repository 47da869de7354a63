// What staff and admins do to other people's accounts. Each can change those of a lower rank, and
// admins can also demote or disable each other. Nobody can change their own, so an admin is always
// left.
//
// Nothing here sets a password or an address, since whoever can do that can sign in as anyone, and
// read what's private to them. People choose their own passwords, by a link that's mailed to them.
import server/backend { After, Staff, Tx }
import server/members
import server/password_reset
import ./access
import ./account
import ./account { UserName }
import ./account_mail
import ./roles
import ./roles { Role }
import ./rules { is_invited_as_staff_or_admin }
import ./state { database, Inviter, State }

// If the role went to whoever joined first, a stranger could take over a new server. If no admin
// can sign in, a new ADMIN_EMAIL adds another, who can then disable the old ones.
pub fn add_first_admin() {
  members.add_admin_from_env_with(
    "ADMIN_EMAIL",
    "ADMIN_PASSWORD",
    database,
    Role.admin.rank(),
    (draft, admin) => { draft.state.names.insert(admin.id, "Admin") },
  )
}

pub data Person {
  key id: Text,
  name: Text,
  email: Text,
  role: Role,
  is_invited: Bool,
  invited_by: Text?,  // the admin whom an invitation as staff or admin belongs to
  is_disabled: Bool,
  may_change: Bool,
  sets_waiting: Int,
}

export query list(staff: Staff) -> List<Person> {
  waiting = sets_waiting_by_buyer(database.state())
  database.members().list().items.map(member => Person {
    id: member.id,
    name: account.name_of(database.state(), member.id),
    email: member.name,
    role: roles.with_rank(member.role),
    is_invited: member.invited,
    invited_by: inviter_of(member.id),
    is_disabled: member.disabled,
    may_change: access.may_change_account(staff, member),
    sets_waiting: waiting.get(member.id) else 0,
  })
}

// This gives their address too, since two admins can have the same name.
fn inviter_of(id: Str) -> Text? {
  inviter = try database.state().inviters.get(id)
  admin = try database.members().get(inviter.admin_id)
  "{account.name_of(database.state(), admin.id)} ({admin.name})"
}

// This goes by the waiting sets, of which each account has few, and not by its orders, of which it
// can have canceled any number.
fn sets_waiting_by_buyer(db: State) -> Map<Text, Int> {
  var counts = Map<Text, Int>()
  for (number, _) in db.sets.all_by(it => it.waiting).keys() {
    buyer_id = db.orders.read(number, order => copy order.owner) else panic("no order is removed")
    counts.get_or_insert(buyer_id, 0) += 1
  }

  counts
}

// The board and the shipping list mark these accounts' sets. Their own queries take the store's
// state, which doesn't have the accounts.
export query disabled_ids(_: Staff) -> List<Text> {
  database.members().list().items.filter(member => member.disabled).map(member => copy member.id)
}

// Adds a member, and mails them a link. Until they've used it, inviting them again sends a new one.
// Checking the mail settings needs a port, which a transaction can't use. So this returns `After`,
// and Invitation's `save` is the transaction.
export mutation invite(_: Staff, name: UserName, email: Text, role: Role) -> After<Invitation, ()> {
  account_mail.check_can_send()
  After(Invitation { name, email, role })
}

data Invitation { name: UserName, email: Text, role: Role }

Invitation is backend.Change {
  fn save(self, staff: Staff, edit db: State, edit tx: Tx) {
    if @role is not :buyer { access.check_may_give_roles(staff) }
    member = password_reset.invite(edit tx, @email, members.as_staff(staff), database)
    give_role(staff, edit db, edit tx, member.id, @role)
    db.names.put(member.id, @name)
  }
}

// Removes someone who hasn't accepted, which ends their link and frees their address.
export mutation withdraw(staff: Staff, edit db: State, edit tx: Tx, id: Text) {
  members.withdraw_invitation(edit tx, id, members.as_staff(staff), database)
  db.names.remove(id)
  db.inviters.remove(id)
}

export mutation set_role(staff: Staff, edit db: State, edit tx: Tx, id: Text, role: Role) {
  claim if succeeds and role is not :admin {
    every invited: Text { db.inviters.row(invited)?.admin_id != id }
  }

  access.check_may_give_roles(staff)
  give_role(staff, edit db, edit tx, id, role)
}

fn give_role(staff: Staff, edit db: State, edit tx: Tx, id: Str, role: Role) {
  members.set_role(edit tx, id, role.rank(), members.as_staff(staff), database)
  if is_invited_as_staff_or_admin(tx.members, id) {
    db.inviters.put(id, Inviter { admin_id: staff.id })
  } else {
    db.inviters.remove(id)
  }

  if role is not :admin { withdraw_invitations_of(staff, edit db, edit tx, id) }
}

// Otherwise an admin who is leaving could keep a way back in.
fn withdraw_invitations_of(staff: Staff, edit db: State, edit tx: Tx, admin_id: Str) {
  claim if succeeds { loses_just_invitations_of(admin_id, old db, db) }

  theirs = db.inviters.all_with_key(it => it.admin, admin_id).keys()
  spec earlier = db.inviters
  for done, id in theirs {
    invariant every invited: Text {
      db.inviters.row(invited)
        == if theirs[..done].has(invited) { none } else { earlier.row(invited) }
    }

    withdraw(staff, edit db, edit tx, id)
  }
}

// For someone who has left. They're signed out and can't sign in, and their rows stay.
export mutation set_disabled(
  staff: Staff,
  edit db: State,
  edit tx: Tx,
  id: Text,
  is_disabled: Bool,
) {
  claim if succeeds and is_disabled { loses_just_invitations_of(id, old db, db) }

  if is_disabled {
    members.disable(edit tx, id, members.as_staff(staff), database)
    withdraw_invitations_of(staff, edit db, edit tx, id)
  } else {
    members.enable(edit tx, id, members.as_staff(staff), database)
  }
}

spec fn loses_just_invitations_of(admin_id: Str, before: State, after: State) -> Bool {
  every id: Text {
    was = before.inviters.row(id)
    after.inviters.row(id) == if was?.admin_id == admin_id { none } else { was }
  }
}
