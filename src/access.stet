// Who may see and do what. State's tables are private, so queries and mutations get their rows from
// these functions, and don't test the caller themselves.
part of state

// Someone on the team. Only this module can make one, so a query can't skip the check.
pub check Member { pub readonly role: Role }

pub fn member(user: User) -> Member { Member { role: roles.with_rank(user.role) } }

// ## Blades

pub fn State.find_blade(self, _member: Member, serial: Str) -> Blade? { @blades.get(serial) }

// In the order of their serial numbers.
pub fn State.all_blades(self, _member: Member) -> List<(Text, Blade)> { @blades.all().to_list() }
