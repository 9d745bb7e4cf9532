// Joining, signing in, and a user's own account.
import calls
import error
import server/backend { Password, Session, User }
import ../share/joining { anyone_may_join }
import ./access
import ./account_mail
import ./records
import ../share/roles { Role }
import ./state { database, State }

pub type UserName = state.UserName

pub fn name_of(db: State, user_id: Str) -> Text { db.names.get(user_id) else "" }

// Returns the name of whoever is called this, in their own spelling.
pub fn namesake(db: State, name: Str) -> UserName? {
  db.names.all_with_key(it => it.name, records.name_key(name)).values().first()
}

// Who is signed in, and what the page should offer them.
pub data Me { name: Text, role: Role, is_engineer: Bool, is_product_lead: Bool, is_admin: Bool }

export query me(user: User, db: State) -> Me {
  Me {
    name: name_of(db, user.id),
    role: roles.with_rank(user.role),
    is_engineer: access.may(user, :engineering),
    is_product_lead: access.may(user, :ranking),
    is_admin: access.may(user, :managing_people),
  }
}

// The page calls this twice: the first call mails a code, and the second brings it. Without that, a
// stranger could take someone's address, and be given their records by staff who go by it. The
// function that's passed last runs in the transaction that adds the user. It can refuse them or
// save rows.
export mutation join(
  edit session: Session,
  name: UserName,
  email: Text,
  password: Password,
  code: Text?,
) by anyone {
  safe to repeat

  if not anyone_may_join { fail calls.forbidden("You need an invitation to join.") }
  account_mail.check_can_send()
  saved_name = records.legible_name(name)
  backend.sign_up_with_code(edit session, email, password, code, database, (draft, user) => {
    if namesake(draft.state, saved_name) is not none {
      fail error.with_field(error.bad_request("someone already has that name"), "name")
    }

    draft.state.names.insert(user.id, saved_name)
  })
}

export mutation sign_in(edit session: Session, email: Text, password: Password) by anyone {
  safe to repeat

  backend.sign_in(edit session, email, password, database)
}

export mutation change_password(
  edit session: Session,
  user: User,
  old_password: Password,
  new_password: Password,
) {
  backend.change_password(edit session, user, old_password, new_password, database, (_, _) => {})
}
