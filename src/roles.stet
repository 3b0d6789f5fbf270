// Each account has one role, which is saved as its rank (`user.role`). Instructors and the office
// are the staff, and an export that takes `Staff` in place of `User` refuses anyone else.
import server/members { Member, Members }

pub type Role = student | instructor | office

// The gap is for roles that are added later, since a saved rank can't change its meaning.
pub table Role.rank(self) -> Int {
  :student    => 0
  :instructor => 1
  :office     => 5
}

pub fn with_rank(rank: Int) -> Role {
  if rank >= Role.office.rank() { return :office }
  if rank >= Role.instructor.rank() { :instructor } else { :student }
}

pub fn can_teach(member: Member) -> Bool {
  member.role >= Role.instructor.rank() and not member.disabled
}

pub fn teaches_here(accounts: Members, id: Str) -> Bool {
  accounts.get(id) is some(member) and can_teach(member)
}

// That includes one who is disabled, or has only been invited.
pub fn is_student(accounts: Members, id: Str) -> Bool {
  accounts.get(id) is some(member) and with_rank(member.role) is :student
}

// This leaves out accounts that are disabled, and invitations that haven't been accepted.
pub fn learns_here(member: Member) -> Bool {
  with_rank(member.role) is :student and not member.disabled and not member.invited
}
