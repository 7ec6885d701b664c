// What staff do to other people's accounts. Each can change those of a lower rank, and instructors
// can also rename, demote or disable each other. Nobody can change their own, so an instructor is
// always left.
//
// Nothing here sets a password or an address, since whoever can do that can sign in as anyone, and
// read what's private to them. People choose their own passwords, by a link that's mailed to them.
import calls { Seen }
import fields
import server/backend { After, Staff, Tx }
import server/members
import server/password_reset
import ./account { UserName }
import ./account_mail
import ./roles { Role }
import ./state { database, State }

// If the role went to whoever joined first, a stranger could take over a new server. If no
// instructor can sign in, a new ADMIN_EMAIL adds another, who can then disable the old ones.
pub fn add_first_admin() {
  members.add_admin_from_env_with(
    "ADMIN_EMAIL",
    "ADMIN_PASSWORD",
    database,
    Role.instructor.rank(),
    (draft, admin) => { draft.state.names.insert(admin.id, "Instructor") },
  )
}

pub data Person {
  key id: Text,
  name: Text,
  email: Text,
  role: Role,
  is_invited: Bool,
  is_disabled: Bool,
  may_change: Bool,
}

pub Person is fields.Fields

export query list(staff: Staff) -> List<Person> {
  database.members().list().items.map(member => Person {
    id: member.id,
    name: account.name_of(database.state(), member.id),
    email: member.name,
    role: roles.with_rank(member.role),
    is_invited: member.invited,
    is_disabled: member.disabled,
    may_change: may_change(staff.id, staff.role, member),
  })
}

// These are the people whom `members.as_staff` lets one of the staff disable or enable.
fn may_change(staff_id: Str, rank: Int, member: members.Member) -> Bool {
  member.role < rank
    or (member.role == rank and rank >= Role.instructor.rank() and member.id != staff_id)
}

// Each change of someone else's name asks this. A proof can't see what `members.as_staff` tests.
fn check_may_rename(tx: Tx, id: Str) {
  if tx.members.get(id) is some(member) and not may_change(tx.user_id, tx.role, member) {
    fail calls.forbidden("You can only rename someone whom you may disable.")
  }
}

export mutation set_joining(_: Staff, edit db: State, edit tx: Tx, is_open: Bool) {
  claim succeeds == (tx.role >= Role.instructor.rank())
  claim if succeeds { db.is_joining_open == is_open }

  roles.check_at_least(tx.role, :instructor)
  db.is_joining_open = is_open
}

// Adds a member, and mails them a link. Until they've used it, inviting them again sends a new one.
// Checking the mail settings needs a port, which a transaction can't use. So this returns `After`,
// and Invitation's `save` is the transaction.
export mutation invite(_: Staff, name: UserName, email: Text, role: Role) -> After<Invitation, ()> {
  account_mail.check_can_send()
  After(Invitation { name, email, role })
}

data Invitation { name: UserName, email: Text, role: Role }

Invitation is backend.Change {
  fn save(self, staff: Staff, edit db: State, edit tx: Tx) {
    if @role is not :student { roles.check_at_least(staff.role, :instructor) }
    member = password_reset.invite(edit tx, @email, members.as_staff(staff), database)
    members.set_role(edit tx, member.id, @role.rank(), members.as_staff(staff), database)
    check_may_rename(tx, member.id)
    db.names.put(member.id, @name)
  }
}

// Removes someone who hasn't accepted, which ends their link and frees their address.
export mutation withdraw(staff: Staff, edit db: State, edit tx: Tx, id: Text) {
  members.withdraw_invitation(edit tx, id, members.as_staff(staff), database)
  check_may_rename(tx, id)
  db.names.remove(id)
}

export mutation set_role(staff: Staff, edit _db: State, edit tx: Tx, id: Text, role: Role) {
  roles.check_at_least(staff.role, :instructor)
  members.set_role(edit tx, id, role.rank(), members.as_staff(staff), database)
}

// Someone's name, as staff saw it when they chose to replace it.
pub data Named { id: Text, name: Text }

export mutation rename(_: Staff, edit db: State, edit tx: Tx, seen: Seen<Named>, name: UserName) {
  claim if succeeds {
    account.name_of(old db, seen.value.id) == seen.value.name
      and db.names.row(seen.value.id) == name
      and db.names.differs_only_at((old db).names, seen.value.id)
  }

  id = seen.value.id
  if tx.members.get(id) is none { fail calls.not_found("There's no such person.") }
  check_may_rename(tx, id)
  seen.check_unchanged(Named { id, name: account.name_of(db, id) })
  db.names.put(id, name)
}

// For someone who has left. They're signed out and can't sign in, and their rows stay.
export mutation set_disabled(
  staff: Staff,
  edit _db: State,
  edit tx: Tx,
  id: Text,
  is_disabled: Bool,
) {
  if is_disabled {
    members.disable(edit tx, id, members.as_staff(staff), database)
  } else {
    members.enable(edit tx, id, members.as_staff(staff), database)
  }
}
