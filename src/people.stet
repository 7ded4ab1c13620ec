// What organizers do to other people's accounts. They can demote or disable each other, but not
// themselves, so one is always left.
//
// Nothing here sets a password or an address, since whoever can do that can sign in as anyone, and
// read what's private to them. People choose their own passwords, by a link that's mailed to them.
import calls { Edit }
import server/backend { After, Staff, Tx }
import server/members
import server/password_reset
import ./account
import ./account_mail
import ./names
import ./roles
import ./roles { Role }
import ./rows { Question, UserName }
import ./state { database, State }

// If the role went to whoever joined first, a stranger could take over a new server. If no
// organizer can sign in, a new ADMIN_EMAIL adds another, who can then disable the old ones.
pub fn add_first_organizer() {
  members.add_admin_from_env_with(
    "ADMIN_EMAIL",
    "ADMIN_PASSWORD",
    database,
    Role.organizer.rank(),
    (draft, organizer) => {
      name = names.for_new_organizer(draft.state, organizer.id)
      draft.state.names.insert(organizer.id, name)
    },
  )
}

pub data Person {
  key id: Text,
  name: UserName,
  email: Text,
  role: Role,
  is_answerer: Bool,
  is_invited: Bool,
  is_disabled: Bool,
  shares_name: Bool,
  may_change: Bool,
}

export query list(staff: Staff) -> List<Person> {
  database.members().list().items.map(member => Person {
    id: member.id,
    name: account.name_of(database.state(), member.id),
    email: member.name,
    role: roles.with_rank(member.role),
    is_answerer: database.state().answerer_id == member.id,
    is_invited: member.invited,
    is_disabled: member.disabled,
    shares_name: names.is_shared(database.state(), account.name_of(database.state(), member.id)),
    may_change: member.id != staff.id,
  })
}

// What someone is invited to do.
pub type Purpose = ask | answer

// Adds a member, and mails them a link. Until they've used it, inviting them again sends a new one.
// Checking the mail settings needs a port, which a transaction can't use. So this returns `After`,
// and Invitation's `save` is the transaction.
export mutation invite(
  _: Staff,
  name: UserName,
  email: Text,
  purpose: Purpose,
) -> After<Invitation, ()> {
  account_mail.check_can_send()
  After(Invitation { name, email, purpose })
}

data Invitation { name: UserName, email: Text, purpose: Purpose }

Invitation is backend.Change {
  fn save(self, staff: Staff, edit db: State, edit tx: Tx) {
    member = password_reset.invite(edit tx, @email, members.as_staff(staff), database)
    _ = names.give(edit db, tx.members, member.id, @name)
    if @purpose is :ask { return }
    if db.answerer_id is some(her_id) and her_id != member.id {
      fail calls.forbidden("Only one person answers, and that's {account.name_of(db, her_id)}.")
    }

    set_answerer(edit db, member.id)
  }
}

fn set_answerer(edit db: State, id: Text?) {
  if db.answerer_id != id and db.answers.size() > 0 {
    fail calls.forbidden("She has begun answering, so nobody can take her place.")
  }

  db.answerer_id = id
}

// Removes someone who hasn't accepted, which ends their link and frees their address and name.
export mutation withdraw(staff: Staff, edit db: State, edit tx: Tx, id: Text) {
  members.withdraw_invitation(edit tx, id, members.as_staff(staff), database)
  db.names.remove(id)
  if db.answerer_id == id { set_answerer(edit db, none) }
}

export mutation rename(
  _: Staff,
  edit db: State,
  edit tx: Tx,
  id: Text,
  name: Edit<UserName>,
) -> UserName {
  saved = db.names.get(id) else fail calls.not_found("That person's invitation was withdrawn.")
  names.give(edit db, tx.members, id, name.over(saved))
}

export mutation set_role(staff: Staff, edit _db: State, edit tx: Tx, id: Text, role: Role) {
  members.set_role(edit tx, id, role.rank(), members.as_staff(staff), database)
}

// For someone who has left. They're signed out and can't sign in, and their answers stay.
export mutation set_disabled(
  staff: Staff,
  edit db: State,
  edit tx: Tx,
  id: Text,
  is_disabled: Bool,
) {
  if is_disabled {
    members.disable(edit tx, id, members.as_staff(staff), database)
    take_back_questions(edit db, id)
  } else {
    members.enable(edit tx, id, members.as_staff(staff), database)
  }
}

// She shouldn't spend presses on an answer that nobody will read.
fn take_back_questions(edit db: State, asker_id: Str) {
  for id in db.questions.all_with_key(it => it.asker, asker_id).keys() {
    question = db.questions.get(id) else continue
    if question.is_answered { continue }
    if db.is_open(id) {
      db.questions.put(id, Question { ..question, is_orphaned: true })
    } else {
      db.questions.remove(id)
    }
  }
}
