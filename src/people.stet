// What admins do to other people's accounts, including each other's. Nobody can change their own,
// so an admin is always left. Only admins are `Staff` here.
//
// Nothing here sets a password or an address, since whoever can do that can sign in as anyone, and
// read what's private to them. People choose their own passwords, by a link that's mailed to them.
import calls
import fields
import unicode
import server/backend { After, Staff, Tx }
import server/members
import server/password_reset
import ./account
import ./account_mail
import ../share/names { UserName, legible_name, name_key, name_to_save }
import ../share/roles { Role }
import ./duty
import ./history
import ./state { database, State }

// If the role went to whoever joined first, a stranger could take over a new server. If no admin
// can sign in, a new ADMIN_EMAIL adds another, who can then disable the old ones.
pub fn add_first_admin() {
  members.add_admin_from_env_with(
    "ADMIN_EMAIL",
    "ADMIN_PASSWORD",
    database,
    Role.admin.rank(),
    (draft, admin) => {
      draft.state.names.insert(admin.id, free_admin_name(draft.state))
    },
  )
}

fn free_admin_name(db: State) -> UserName {
  claim account.namesake(db, result) is none
  claim db.names.count_by(it => it.name, name_key(result)) == 0  // as the store's rule puts it

  var name: UserName = "Admin", number = 1
  while account.namesake(db, name) is not none {
    number += 1
    name = "Admin {number}"
  }

  name
}

pub data Person {
  key id: Text,
  name: Text,
  email: Text,
  role: Role,
  is_invited: Bool,
  is_disabled: Bool,
  may_change: Bool,
}

pub Person is fields.Fields

export query list(staff: Staff) -> List<Person> {
  database.members().list().items.map(member => Person {
    id: member.id,
    name: account.name_of(database.state(), member.id),
    email: member.name,
    role: roles.with_rank(member.role),
    is_invited: member.invited,
    is_disabled: member.disabled,
    may_change: member.id != staff.id,
  })
}

// Adds a member, and mails them a link. Until they've used it, inviting them again sends a new one.
// Checking the mail settings needs a port, which a transaction can't use. So this returns `After`,
// and Invitation's `save` is the transaction. A name that's blank is refused before that begins.
export mutation invite(_: Staff, name: UserName, email: Text, role: Role) -> After<Invitation, ()> {
  account_mail.check_can_send()
  After(Invitation { name: legible_name(name), email, role })
}

data Invitation { name: UserName, email: Text, role: Role }

Invitation is backend.Change {
  fn save(self, staff: Staff, edit db: State, edit tx: Tx) {
    member = password_reset.invite(edit tx, @email, members.as_staff(staff), database)
    members.set_role(edit tx, member.id, @role.rank(), members.as_staff(staff), database)
    give_name(edit db, member.id, @name)
    history.record(edit db, edit tx, "invited {called(db, member.id)} as {@role.noun}")
  }
}

pub fn give_name(edit db: State, id: Text, name: UserName) {
  db.names.put(id, name_to_save(:person, name, db.names.get(id), it => account.namesake(db, it)))
}

// Removes someone who hasn't accepted, which ends their link and frees their address.
export mutation withdraw(staff: Staff, edit db: State, edit tx: Tx, id: Text) {
  members.withdraw_invitation(edit tx, id, members.as_staff(staff), database)
  history.record(edit db, edit tx, "withdrew {called(db, id)}'s invitation")
  db.names.remove(id)
}

export mutation set_role(staff: Staff, edit db: State, edit tx: Tx, id: Text, role: Role) {
  was = roles.with_rank(member_with(tx, id).role)
  members.set_role(edit tx, id, role.rank(), members.as_staff(staff), database)
  if role != was {
    history.record(edit db, edit tx, "changed {called(db, id)} from {was.noun} to {role.noun}")
  }

  if not role.may(:engineering) { duty.relieve(edit db, edit tx, id) }
}

// For someone who has left. They're signed out and can't sign in, and their rows stay.
export mutation set_disabled(
  staff: Staff,
  edit db: State,
  edit tx: Tx,
  id: Text,
  is_disabled: Bool,
) {
  was_disabled = member_with(tx, id).disabled
  if is_disabled {
    members.disable(edit tx, id, members.as_staff(staff), database)
    if not was_disabled {
      history.record(edit db, edit tx, "disabled {called(db, id)}")
    }

    duty.relieve(edit db, edit tx, id)
  } else {
    members.enable(edit tx, id, members.as_staff(staff), database)
    if was_disabled { history.record(edit db, edit tx, "enabled {called(db, id)}") }
  }
}

fn member_with(tx: Tx, id: Str) -> members.Member { tx.members.get(id) else fail calls.not_found() }

// Everyone can read the history, so it gives a person's name, and never their address.
fn called(db: State, id: Str) -> Text { unicode.trim(account.name_of(db, id)) }
