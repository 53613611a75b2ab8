// Who may do what. Queries and mutations ask here, and don't test the user themselves.
import calls
import server/backend { User }
import server/private_rows
import ./draft { Draft }
import ./roles
import ./roles { Role }
import ./state { Home, State }

pub type Action = read_draft | edit_draft | publish | manage_people

// The first row that matches wins.
table may(role: Role, action: Action) -> Bool {
  :resident            | _              => false
  _                    | :read_draft    => true
  :librarian or :admin | :edit_draft    => true
  :skipper             | :publish       => true
  :admin               | :manage_people => true
  _                    | _              => false
}

// No role can both edit the draft and publish it.
claim every role: Role { not (may(role, :edit_draft) and may(role, :publish)) }

table refusal(action: Action) -> Str {
  :read_draft    => "Only the boat's crew can see the draft."
  :edit_draft    => "Only the librarian can change the draft."
  :publish       => "Only the skipper can do that."
  :manage_people => "Only an admin can manage people."
}

// The page goes by this, so it offers only what the server would allow.
pub fn allowed(user: User) -> List<Action> {
  Action.all.filter(action => may(roles.with_rank(user.role), action))
}

pub fn permit(user: User, action: Action) {
  if not may(roles.with_rank(user.role), action) { fail calls.forbidden(refusal(action)) }
}

// Every query that shows any of the draft gets it from here.
pub fn draft(db: State, user: User) -> read Draft {
  from db

  permit(user, :read_draft)
  db.draft
}

pub fn own_home(db: State, user: User) -> Home? {
  claim if result is not none { db.homes.row(user.id)?.owner == user.id }

  stored = try db.homes.get(user.id)
  stored.read(private_rows.read_as(user.id))
}

// This is for sending the mail, and no reply may depend on it.
pub fn is_mailed_about(db: State, user_id: Str, village_id: Str) -> Bool {
  stored = db.homes.get(user_id) else return false
  stored.read(private_rows.read_as(user_id)) is some(home)
    and home.wants_mail
    and home.village_id == village_id
}
