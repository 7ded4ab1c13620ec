// The organizers' list of accounts. For anyone else the query is refused.
import avatar { Avatar }
import editing { Draft }
import ../../src/people { Person }
import ./layout { Field, Shell }

view PeopleScreen() at "/people" in Shell {
  live everyone = await Server.people.list()

  <title>"People"</title>
  <main class="flow">
    <hgroup>
      <h1>"People"</h1>
      <p>
        "Organizers look after the accounts. They can't read anyone else's questions or answers."
      </p>
    </hgroup>
    <div class="columns">
      <ul class="list people wide">
        for person in @everyone { <PersonRow person={person}/> }
      </ul>
      <InviteForm needs_answerer={not @everyone.any(person => person.is_answerer)}/>
    </div>
  </main>
}

view InviteForm(needs_answerer: Bool) {
  <form
    class="card"
    on.submit={
      await Server.people.invite(form)
      form.reset()
    }
  >
    <h2>"Invite someone"</h2>
    <Field label="Their name" name="name" required autocomplete="off"/>
    <Field label="Their email" name="email" type="email" required autocomplete="off"/>
    if needs_answerer {
      <label>
        "They will"
        <select name="purpose" required>
          <option value="">"Choose…"</option>
          <option value="answer">"Answer questions with two buttons"</option>
          <option value="ask">"Ask questions"</option>
        </select>
      </label>
      <small class="muted">
        "Only one person answers. Once she has accepted, that can't be changed."
      </small>
    } else {
      <input type="hidden" name="purpose" value="ask"/>
    }
    <button class="primary">"Invite"</button>
  </form>
}

view PersonRow(person: Person) {
  var is_renaming = false

  <li tabindex="-1">
    <Avatar name={person.name}/>
    if @is_renaming {
      <NameEditor person={person} on.close={@is_renaming = false}/>
    } else {
      <div>
        <p class="row">
          <strong>{person.name}</strong>
          if person.is_answerer { <span class="badge primary">"Answers"</span> }
          if person.role is :organizer { <span class="badge">"Organizer"</span> }
          if person.is_invited { <span class="badge warning">"Invited"</span> }
          if person.is_disabled { <span class="badge danger">"Disabled"</span> }
          if person.shares_name {
            <span class="badge danger">"Same name as someone else"</span>
          }
        </p>
        <small>{person.email}</small>
      </div>
      <span class="row">
        <button
          class="ghost small"
          aria-label="Rename {person.name}"
          on.click={@is_renaming = true}
        >
          "Rename"
        </button>
        if person.may_change { <AccountButtons person={person}/> }
      </span>
    }
  </li>
}

view AccountButtons(person: Person) {
  if person.role is :organizer {
    <button
      class="ghost small"
      aria-label="Stop {person.name} organizing"
      on.click={await Server.people.set_role(person.id, :member)}
    >
      "Stop organizing"
    </button>
  } else {
    <button
      class="ghost small"
      aria-label="Make {person.name} an organizer"
      on.click={await Server.people.set_role(person.id, :organizer)}
    >
      "Make organizer"
    </button>
  }

  verb = if person.is_disabled { "Enable" } else { "Disable" }

  <button
    class="ghost small"
    aria-label="{verb} {person.name}"
    on.click={await Server.people.set_disabled(person.id, not person.is_disabled)}
  >
    {verb}
  </button>
  if person.is_invited {
    <button
      class="ghost small"
      aria-label="Uninvite {person.name}"
      on.click={await Server.people.withdraw(person.id)}
    >
      "Uninvite"
    </button>
  }
}

view NameEditor(person: Person, on.close) {
  var draft = Draft.of(person.name)

  <form
    class="row"
    edits={edit @draft}
    key={person.id}
    on.submit={
      await Server.people.rename(person.id, form)
      on.close()
    }
  >
    <div><input aria-label="Name" value={edit @draft} required autofocus/></div>
    <button class="primary">"Save"</button>
    <button type="button" on.click={on.close()}>"Cancel"</button>
  </form>
}
