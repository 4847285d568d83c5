// Signing in, and a user's own account. People join only by an invitation, from people.stet.
import calls { Edit }
import server/backend { Password, Session, User }
import ./access
import ./names
import ./roles { Role }
import ./rows
import ./state { database, State }

pub type UserName = rows.UserName

pub fn name_of(db: State, user_id: Str) -> Text { db.names.get(user_id) else "" }

export query my_name(user: User, db: State) -> UserName { own_name(db, user) }

export mutation rename(user: User, edit db: State, name: Edit<UserName>) -> UserName {
  new_name = name.over(own_name(db, user))
  check_name(db, new_name, user.id)
  db.names.put(user.id, new_name)
  new_name
}

// A name is all that a post or a note shows of its writer, so it has to tell them from the others.
pub fn check_name(db: State, name: Str, user_id: Str) {
  if db.is_name_taken(name, except_by: user_id) {
    fail calls.invalid("Someone on the team already has that name.", field: "name")
  }

  if not names.is_legible(name) {
    fail calls.invalid("That has a character that can't be seen. Type it afresh.", field: "name")
  }
}

fn own_name(db: State, user: User) -> UserName {
  db.names.get(user.id) else panic("every account is added with a name")
}

export query is_moderator(user: User) -> Bool { access.is_moderator(user) }
export query is_admin(user: User) -> Bool { user.role >= Role.admin.rank() }

// The page never calls this. It only tells whoever does that they need an invitation.
export mutation join(
  edit _session: Session,
  name: UserName,
  email: Text,
  password: Password,
  code: Text?,
) by anyone {
  safe to repeat

  _ = (name, email, password, code)  // A caller sends them by these names, so they take no `_`.
  fail calls.forbidden("You need an invitation to join.")
}

export mutation sign_in(edit session: Session, email: Text, password: Password) by anyone {
  safe to repeat

  backend.sign_in(edit session, email, password, database)
}

export mutation change_password(
  edit session: Session,
  user: User,
  old_password: Password,
  new_password: Password,
) {
  backend.change_password(edit session, user, old_password, new_password, database, (_, _) => {})
}
