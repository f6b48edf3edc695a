// The notes are the team's edge over its rivals, so a coach or a manager invites each person.
pub const anyone_may_join = false
