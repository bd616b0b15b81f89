// Who may see and do what.
import calls
import server/backend { User }
import ./roles { Role }

// Someone whom the secretary has let in. Only `member` makes one, so code that needs one can't
// skip the check.
pub check Member { pub readonly id: Text }

pub fn member(user: User) -> Member {
  if user.role < Role.driver.rank() {
    fail calls.forbidden("The secretary hasn't let you in yet.").with_code("not_let_in")
  }

  Member { id: user.id }
}
