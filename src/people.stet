// What a landlord does to other people's accounts. Landlords can demote or bar each other. Nobody
// can change their own account, so a landlord is always left.
//
// Nothing here sets a password or an address, since whoever can do that can sign in as anyone, and
// read what's private to them. People choose their own passwords, by a link that's mailed to them.
import calls { Edit }
import server/backend { After, Staff, Tx }
import server/members
import server/password_reset
import ./account { UserName }
import ./account_mail
import ./names
import ./roles { Role }
import ./state { database, Player, State }

// If the role went to whoever joined first, a stranger could take over a new server. If no landlord
// can sign in, a new ADMIN_EMAIL adds another, who can then bar the old ones.
pub fn add_first_landlord() {
  members.add_admin_from_env_with(
    "ADMIN_EMAIL",
    "ADMIN_PASSWORD",
    database,
    Role.landlord.rank(),
    (draft, landlord) => {
      if draft.tx.role < Role.landlord.rank() { panic("this change is the new landlord's own") }
      draft.state.add_landlord(landlord.id)
    },
  )
}

pub data Person {
  key id: Text,
  name: UserName,
  email: Text,
  role: Role,
  is_invited: Bool,
  is_disabled: Bool,
  may_change: Bool,
}

export query list(staff: Staff) -> List<Person> {
  database.members().list().items.map(member => Person {
    id: member.id,
    name: database.state().name_on_account(staff, member.id),
    email: member.name,
    role: roles.with_rank(member.role),
    is_invited: member.invited,
    is_disabled: member.disabled,
    may_change: member.id != staff.id,
  })
}

// Adds a member, and mails them a link. Until they've used it, inviting them again sends a new one.
// Checking the mail settings needs a port, which a transaction can't use. So this returns `After`,
// and Invitation's `save` is the transaction.
export mutation invite(_: Staff, name: UserName, email: Text, role: Role) -> After<Invitation, ()> {
  account_mail.check_can_send()
  After(Invitation { name, email, role })
}

data Invitation { name: UserName, email: Text, role: Role }

Invitation is backend.Change {
  fn save(self, staff: Staff, edit db: State, edit tx: Tx) {
    member = password_reset.invite(edit tx, @email, members.as_staff(staff), database)
    members.set_role(edit tx, member.id, @role.rank(), members.as_staff(staff), database)
    db.set_name(member.id, @name)
    db.put_invitation(member.id, staff)
    update_board(edit db, tx, member.id)
  }
}

// Removes someone who hasn't accepted, which ends their link and frees their address.
export mutation withdraw(staff: Staff, edit db: State, edit tx: Tx, id: Text) {
  members.withdraw_invitation(edit tx, id, members.as_staff(staff), database)
  db.remove_invitation(id)
  db.remove_player(id)
}

// Otherwise a landlord who's barred or demoted could come back by a link to another address.
fn withdraw_all_from(staff: Staff, edit db: State, edit tx: Tx, sender_id: Str) {
  for id in db.invited_by(staff, sender_id) {
    invariant every other: Text {
      db.saved_player(other) is none or db.saved_player(other) == (old db).saved_player(other)
    }

    withdraw(staff, edit db, edit tx, id)
  }
}

// This takes no Tx, so it can't reach the account, which has their role and any bar.
export mutation rename(staff: Staff, edit db: State, id: Text, name: Edit<UserName>) -> UserName {
  // `over` refuses an edit that began from a name which has since changed.
  claim succeeds
    == ((old db).saved_player(id) is some(was)
      and name.over(was.name, message: renamed_meanwhile) returns asked
      and names.check_readable(asked) returns _
      and (old db).is_free_for(id, asked))
  claim if succeeds {
    (old db).saved_player(id) is some(was)
      and name.over(was.name, message: renamed_meanwhile) returns asked
      and result == asked
      and db.saved_player(id) == Player { ..was, name: asked }
  }

  claim db.keeps_all_but_player(old db, id)

  chosen = name.over(db.player(staff, id).name, message: renamed_meanwhile)
  db.set_name(id, chosen)
  chosen
}

const renamed_meanwhile = "Their name has changed since you began. Cancel, and begin again."

export mutation set_role(staff: Staff, edit db: State, edit tx: Tx, id: Text, role: Role) {
  members.set_role(edit tx, id, role.rank(), members.as_staff(staff), database)
  if role is not :landlord { withdraw_all_from(staff, edit db, edit tx, id) }
  update_board(edit db, tx, id)
}

// For someone who has left. They're signed out and can't sign in, and their rows stay.
export mutation set_disabled(
  staff: Staff,
  edit db: State,
  edit tx: Tx,
  id: Text,
  is_disabled: Bool,
) {
  if is_disabled {
    members.disable(edit tx, id, members.as_staff(staff), database)
    withdraw_all_from(staff, edit db, edit tx, id)
  } else {
    members.enable(edit tx, id, members.as_staff(staff), database)
  }

  update_board(edit db, tx, id)
}

// Puts someone on the board or takes them off it, to match their account.
fn update_board(edit db: State, tx: Tx, id: Str) {
  member = tx.members.get(id) else return
  db.set_regular(id, member.role >= Role.regular.rank() and not member.disabled)
}
