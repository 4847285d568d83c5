// What moderators and admins do to other people's accounts. Each can change those of a lower rank,
// and admins can also demote or disable each other. Nobody can change their own, so an admin is
// always left.
//
// Nothing here sets a password or an address, since whoever can do that can sign in as anyone, and
// read what's private to them. People choose their own passwords, by a link that's mailed to them.
import calls
import fields
import server/backend { After, Staff, Tx }
import server/members
import server/password_reset
import ./account
import ./account { UserName }
import ./account_mail
import ./names
import ./removals
import ./roles
import ./roles { Role }
import ./rows { Sender }
import ./state { database, State }

// If the role went to whoever joined first, a stranger could take over a new server. If no admin
// can sign in, a new ADMIN_EMAIL adds another, who can then disable the old ones.
pub fn add_first_admin() {
  members.add_admin_from_env_with(
    "ADMIN_EMAIL",
    "ADMIN_PASSWORD",
    database,
    Role.admin.rank(),
    (draft, admin) => {
      draft.state.names.insert(admin.id, admin_name(draft.state, admin.id))
    },
  )
}

// A later admin gets a number, since two people can't share a name.
fn admin_name(db: State, admin_id: Str) -> UserName {
  var name = "Admin", number = 1
  while db.is_name_taken(name, except_by: admin_id) {
    number += 1
    name = "Admin {number}"
  }

  if not names.is_legible(name) { panic("that's plain ASCII") }
  UserName.of(name) else panic("that's short enough")
}

pub data Person {
  key id: Text,
  name: Text,
  email: Text,
  role: Role,
  is_invited: Bool,
  is_disabled: Bool,
  may_change: Bool,
}

pub Person is fields.Fields

export query list(staff: Staff) -> List<Person> {
  database.members().list().items.map(member => Person {
    id: member.id,
    name: account.name_of(database.state(), member.id),
    email: member.name,
    role: roles.with_rank(member.role),
    is_invited: member.invited,
    is_disabled: member.disabled,
    may_change: member.role < staff.role
      or (member.role == staff.role and staff.role >= Role.admin.rank() and member.id != staff.id),
  })
}

// Adds a member, and mails them a link. Until they've used it, inviting them again sends a new one.
// Checking the mail settings needs a port, which a transaction can't use. So this returns `After`,
// and Invitation's `save` is the transaction.
export mutation invite(_: Staff, name: UserName, email: Text, role: Role) -> After<Invitation, ()> {
  account_mail.check_can_send()
  After(Invitation { name, email, role })
}

data Invitation { name: UserName, email: Text, role: Role }

Invitation is backend.Change {
  fn save(self, staff: Staff, edit db: State, edit tx: Tx) {
    if @role is not :member { roles.check_at_least(staff.role, :admin) }
    member = password_reset.invite(edit tx, @email, members.as_staff(staff), database)
    members.set_role(edit tx, member.id, @role.rank(), members.as_staff(staff), database)
    check_has_not_written(db, member.id)
    account.check_name(db, @name, member.id)
    db.names.put(member.id, @name)
    db.invitations.put(member.id, Sender { id: tx.user_id, rank: tx.role })
  }
}

// Removes someone who hasn't accepted, which ends their link and frees their address.
export mutation withdraw(staff: Staff, edit db: State, edit tx: Tx, id: Text) {
  members.withdraw_invitation(edit tx, id, members.as_staff(staff), database)
  check_has_not_written(db, id)
  db.names.remove(id)
  db.invitations.remove(id)
}

// Stet already refuses to invite or withdraw someone who has joined. This asks the rows instead,
// so that a writer's name doesn't depend on the state of their account.
fn check_has_not_written(db: State, user_id: Str) {
  if db.has_written(user_id) {
    fail calls.invalid("They've written here, so their name stays.")
  }
}

// Returns those whose invitations this has ended.
export mutation set_role(
  staff: Staff,
  edit db: State,
  edit tx: Tx,
  id: Text,
  role: Role,
) -> List<Invitee> {
  spec is_lower = (old tx).members.get(id) is some(member) and role.rank() < member.role
  claim if succeeds { ends_invitations(old db, db, id, when: is_lower) }
  claim identical(db.waiting, (old db).waiting)

  roles.check_at_least(staff.role, :admin)
  is_demotion = tx.members.get(id) is some(member) and role.rank() < member.role
  members.set_role(edit tx, id, role.rank(), members.as_staff(staff), database)
  if is_demotion { withdraw_all_from(staff, edit db, edit tx, id) } else { [] }
}

// For someone who has left. They're signed out and can't sign in, and what they wrote stays,
// though a waiting topic is removed. Returns those whose invitations this has ended.
export mutation set_disabled(
  staff: Staff,
  edit db: State,
  edit tx: Tx,
  id: Text,
  is_disabled: Bool,
) -> List<Invitee> {
  claim if succeeds { ends_invitations(old db, db, id, when: is_disabled) }
  claim db.waiting.differs_only_at((old db).waiting, id)
  claim if not is_disabled { identical(db.waiting, (old db).waiting) }
  claim db.removals.differs_only_at((old db).removals, id)
  claim if not is_disabled or not (old db).waiting.has(id) {
    identical(db.removals, (old db).removals)
  }

  if is_disabled {
    members.disable(edit tx, id, members.as_staff(staff), database)
    invitees = withdraw_all_from(staff, edit db, edit tx, id)

    // The rule goes by the account, and its proof doesn't know what `disable` did to that.
    if tx.members.get(id)?.disabled == true {
      removals.take_off_list(edit db, tx, id, reason: none)
    }

    invitees
  } else {
    members.enable(edit tx, id, members.as_staff(staff), database)
    []
  }
}

// Whether that sender's invitations are gone, or else are kept, and everyone else's are kept.
spec fn ends_invitations(before: State, after: State, sender_id: Str, when: Bool) -> Bool {
  every id: Text {
    if when and before.invitations.row(id)?.id == sender_id {
      after.invitations.row(id) is none and after.names.row(id) is none
    } else {
      after.invitations.row(id) == before.invitations.row(id)
        and after.names.row(id) == before.names.row(id)
    }
  }
}

// What it takes to invite someone again.
pub data Invitee { name: Text, email: Text }

// Any of someone's invitations could be to another address of their own.
fn withdraw_all_from(staff: Staff, edit db: State, edit tx: Tx, sender_id: Str) -> List<Invitee> {
  claim if succeeds { ends_invitations(old db, db, sender_id, when: true) }
  claim identical(db, State { ..old db, names: db.names, invitations: db.invitations })
  claim every id: Text {
    db.names.row(id) == (old db).names.row(id) or not (old db).has_written(id)
  }

  ids = db.invitations.all().keys().filter(id => db.invitations.get(id)?.id == sender_id)
  var invitees = List<Invitee>()
  for done, id in ids {
    invariant identical(db, State { ..old db, names: db.names, invitations: db.invitations })
    invariant every other: Text {
      if ids[..done].has(other) {
        db.invitations.row(other) is none
          and db.names.row(other) is none
          and not (old db).has_written(other)
      } else {
        db.invitations.row(other) == (old db).invitations.row(other)
          and db.names.row(other) == (old db).names.row(other)
      }
    }

    member = tx.members.get(id) else panic("an invitation goes when its account does")
    invitees.push(Invitee { name: account.name_of(db, id), email: member.name })
    withdraw(staff, edit db, edit tx, id)
  }

  invitees
}
