// An invitation as staff or admin belongs to an admin, and doesn't outlast them.
part of rules

pub fn is_invited_as_staff_or_admin(accounts: Members, id: Str) -> Bool {
  accounts.get(id) is some(member) and member.invited and member.role >= Role.staff.rank()
}

// So an invitation can't be left with no admin, or passed off as another's.
pub fn inviters_are_recorded(before: State, after: State, accounts: Members, user_id: Str) -> Bool {
  after.inviters.all_changes(
    before.inviters,
    (id, _, _) => is_recorded(after, accounts, id, user_id),
  ) and accounts.new_roles().all(given => is_recorded(after, accounts, given.id, user_id))
}

fn is_recorded(db: State, accounts: Members, id: Str, user_id: Str) -> Bool {
  not is_invited_as_staff_or_admin(accounts, id) or db.inviters.get(id)?.admin_id == user_id
}

// This one reads every row, since the store doesn't say which accounts a change has disabled.
pub fn inviters_are_still_admins(db: State, accounts: Members) -> Bool {
  db.inviters.all().to_list().all(((id, inviter)) => {
    admin = accounts.get(inviter.admin_id) else return false
    is_invited_as_staff_or_admin(accounts, id)
      and admin.role >= Role.admin.rank()
      and not admin.disabled
  })
}
