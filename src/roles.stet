// What each member of staff may do.
import json { Json }
import server/http
import server/verbs

// Each role may do all that those before it may. Accounts store the rank, so don't renumber them.
pub table Role | rank: Int {
  writer       | 0
  engineer     | 1
  admin        | 2
}

pub Role is Json

pub fn Role.with_rank(rank: Int) -> Role {
  Role.all.first_where(role => role.rank == rank) else panic("every account is given a Role's rank")
}

// The callers that routes ask for.
pub type Writer = http.SignedIn<Text>
pub type Engineer = verbs.HasRole<Text, 1>
pub type Admin = http.Staff<Text>
