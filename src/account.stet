// Joining, signing in, and a user's own account.
import calls
import error
import smtp
import server/backend { Password, Session, User }
import ../share/joining { anyone_may_join }
import ./account_mail
import ./roles { Role }
import ./state { database, Profile, State }

pub type UserName = state.UserName

pub fn name_of(db: State, user_id: Str) -> Text { db.profiles.get(user_id)?.name else "" }

export query my_name(user: User, db: State) -> Text { name_of(db, user.id) }

export query is_staff(user: User) -> Bool { user.role >= Role.staff.rank() }
export query is_admin(user: User) -> Bool { user.role >= Role.admin.rank() }

// The page calls this twice: the first call mails a code, and the second brings it. Without that, a
// stranger could take someone's address, and be given their records by staff who go by it. The
// function that's passed last runs in the transaction that adds the user. It can refuse them or
// save rows.
export mutation join(
  edit session: Session,
  name: UserName,
  email: Text,
  password: Password,
  code: Text?,
) by anyone {
  safe to repeat

  if not anyone_may_join { fail calls.forbidden("You need an invitation to join.") }
  account_mail.check_can_send()
  backend.sign_up_with_code(edit session, email.trim(), password, code, database, (draft, user) => {
    draft.state.profiles.insert(user.id, Profile(name, user.name))
  })
}

export mutation sign_in(edit session: Session, email: Text, password: Password) by anyone {
  safe to repeat

  backend.sign_in(edit session, email.trim(), password, database) catch error.Error(refusal) {
    if refusal.reason != "bad_password" { fail refusal }
    other = ascii_spelling(email.trim()) else fail refusal
    fail calls.invalid(
      "Those details don't match an account. Your browser may have signed you up as {other}."
    )
  }
}

// An account that was made through a browser's email field may have its domain spelled like this.
fn ascii_spelling(email: Str) -> Text? {
  address = try smtp.Address.parse_international(email)
  other = Text(address.with_ascii_domain().as_str())
  if other == email { none } else { other }
}

expect ascii_spelling("zed@bücher.example") == "zed@xn--bcher-kva.example"
expect ascii_spelling(each("Ann@Example.com", "zoë@example.com", "ann")) is none

export mutation change_password(
  edit session: Session,
  user: User,
  old_password: Password,
  new_password: Password,
) {
  backend.change_password(edit session, user, old_password, new_password, database, (_, _) => {})
}
