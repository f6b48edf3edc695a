// Who may do what. Queries and mutations ask these functions, and don't test the user themselves.
// Everyone who can sign in was invited to the team, and may read the whole notebook.
import server/backend { User }
import ./roles { Role }

pub fn is_coach(user: User) -> Bool { user.role >= Role.coach.rank() }
pub fn is_staff(user: User) -> Bool { user.role >= Role.manager.rank() }
