// Who may see and do what. Queries and mutations get their rows from these functions, and don't
// test the user themselves.
import calls
import ./roles { Role }

pub fn check_is_manager(rank: Int) {
  if rank < Role.admin.rank() { fail calls.forbidden("Only the lab's manager can do that.") }
}
