// What keepers and admins do to other people's accounts. Each can change those of a lower rank, and
// admins can also demote or disable each other. Nobody can change their own, so an admin is always
// left.
//
// Nothing here sets a password or an address, since whoever can do that can sign in as anyone, and
// read what's private to them. People choose their own passwords, by a link that's mailed to them.
import calls { Seen }
import server/backend { After, Staff, Tx }
import server/members
import server/password_reset
import ./access
import ./account
import ./account { UserName }
import ./account_mail
import ./booking { Booking }
import ./bookings
import ./roles
import ./roles { Role }
import ./state { database, State }

// If the role went to whoever joined first, a stranger could take over a new server. If no admin
// can sign in, a new ADMIN_EMAIL adds another, who can then disable the old ones.
pub fn add_first_admin() {
  members.add_admin_from_env_with(
    "ADMIN_EMAIL",
    "ADMIN_PASSWORD",
    database,
    Role.admin.rank(),
    (draft, admin) => { draft.state.names.insert(admin.id, "Admin") },
  )
}

pub data Person {
  key id: Text,
  name: Text,
  email: Text,
  role: Role,
  is_invited: Bool,
  is_disabled: Bool,
  to_cancel: Int,  // how many of their bookings disabling them would cancel
  may_change: Bool,
}

export query list(staff: Staff) -> List<Person> {
  database.members().list().items.map(member => Person {
    id: member.id,
    name: account.name_of(database.state(), member.id),
    email: member.name,
    role: roles.with_rank(member.role),
    is_invited: member.invited,
    is_disabled: member.disabled,
    to_cancel: uncollected(database.state(), member.id).size,
    may_change: member.role < staff.role
      or (member.role == staff.role and staff.role >= Role.admin.rank() and member.id != staff.id),
  })
}

// Adds a member, and mails them a link. Until they've used it, inviting them again sends a new one.
// Checking the mail settings needs a port, which a transaction can't use. So this returns `After`,
// and Invitation's `save` is the transaction.
export mutation invite(_: Staff, name: UserName, email: Text, role: Role) -> After<Invitation, ()> {
  account_mail.check_can_send()
  After(Invitation { name, email, role })
}

data Invitation { name: UserName, email: Text, role: Role }

Invitation is backend.Change {
  fn save(self, staff: Staff, edit db: State, edit tx: Tx) {
    if @role is not :tester { roles.check_at_least(staff.role, :admin) }
    member = password_reset.invite(edit tx, @email, members.as_staff(staff), database)
    members.set_role(edit tx, member.id, @role.rank(), members.as_staff(staff), database)
    db.names.put(member.id, @name)
  }
}

// Removes someone who hasn't accepted, which ends their link and frees their address.
export mutation withdraw(staff: Staff, edit db: State, edit tx: Tx, id: Text) {
  members.withdraw_invitation(edit tx, id, members.as_staff(staff), database)
  db.names.remove(id)
}

export mutation set_role(staff: Staff, edit _db: State, edit tx: Tx, id: Text, role: Role) {
  roles.check_at_least(staff.role, :admin)
  members.set_role(edit tx, id, role.rank(), members.as_staff(staff), database)
}

// For someone who has left. They're signed out and can't sign in, and each booking that they
// haven't collected is canceled. `to_cancel` is how many of those the keeper was told of.
export mutation disable(staff: Staff, edit db: State, edit tx: Tx, id: Text, to_cancel: Seen<Int>) {
  members.disable(edit tx, id, members.as_staff(staff), database)
  to_cancel.check_unchanged(
    uncollected(db, id).size,
    message: "Their bookings have changed, so nothing was done. Try again.",
  )
  cancel_uncollected(edit db, edit tx, id)
}

export mutation enable(staff: Staff, edit _db: State, edit tx: Tx, id: Text) {
  members.enable(edit tx, id, members.as_staff(staff), database)
}

// The numbers of their open bookings, apart from loans.
fn uncollected(db: State, tester_id: Str) -> List<Int> {
  claim every number: Int {
    result.has(number) == is_to_cancel(db.bookings.row(number), tester_id)
  }

  own = db.bookings.all_with_key(it => it.tester, tester_id).keys()
  own.filter(
    number => db.bookings.get(number)?.stage is some(stage)
      and stage.is_open
      and stage is not :on_loan
  )
}

fn cancel_uncollected(edit db: State, edit tx: Tx, tester_id: Str) {
  spec start = old db.bookings
  claim if succeeds {
    every number: Int {
      if is_to_cancel(start.row(number), tester_id) {
        db.bookings.row(number)?.stage is some(:canceled)
      } else {
        db.bookings.row(number) == start.row(number)
      }
    }
  }

  numbers = uncollected(db, tester_id)
  for done, number in numbers {
    invariant every key: Int {
      if numbers[..done].has(key) {
        db.bookings.row(key)?.stage is some(:canceled)
      } else {
        db.bookings.row(key) == start.row(key)
      }
    }

    text = "Canceled because the borrower's account was disabled"
    bookings.save_canceled(edit db, edit tx, access.open_booking(db, number), text)
  }
}

spec fn is_to_cancel(row: Booking?, tester_id: Str) -> Bool {
  row is some(it) and it.tester_id == tester_id and it.stage is :waiting | :confirmed | :displaced
}
