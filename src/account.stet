// Signing in, and a user's own account.
import calls
import server/backend { Password, Session, User }
import ./access
import ../share/names { UserName, name_key }
import ../share/roles { Role }
import ./state { database, State }

pub fn name_of(db: State, user_id: Str) -> Text { db.names.get(user_id) else "" }

// Returns the name of whoever is called this, in their own spelling.
pub fn namesake(db: State, name: Str) -> UserName? {
  db.names.all_with_key(it => it.name, name_key(name)).values().first()
}

// Who is signed in, and what the page should offer them.
pub data Me { name: Text, role: Role, is_engineer: Bool, is_product_lead: Bool, is_admin: Bool }

export query me(user: User, db: State) -> Me {
  Me {
    name: name_of(db, user.id),
    role: roles.with_rank(user.role),
    is_engineer: access.may(user, :engineering),
    is_product_lead: access.may(user, :ranking),
    is_admin: access.may(user, :managing_people),
  }
}

// People join only by invitation, so this just tells anyone who asks. Without its parameters, a
// request would be refused for having unknown fields instead.
export mutation join(
  edit _: Session,
  name: UserName,
  email: Text,
  password: Password,
  code: Text?,
) by anyone {
  safe to repeat

  _ = (name, email, password, code)
  fail calls.forbidden("You need an invitation to join.")
}

export mutation sign_in(edit session: Session, email: Text, password: Password) by anyone {
  safe to repeat

  backend.sign_in(edit session, email, password, database)
}

export mutation change_password(
  edit session: Session,
  user: User,
  old_password: Password,
  new_password: Password,
) {
  backend.change_password(edit session, user, old_password, new_password, database, (_, _) => {})
}
