// The landlord's list of accounts. Anyone else's query is refused, and they get the error page.
import avatar { Avatar }
import editing { Draft }
import icons { Icon }
import widgets/dialog
import widgets/menus
import ../../src/people { Person }
import ../../src/roles { Role }
import ./layout { Field, Shell }

view PeopleScreen() at "/people" in Shell {
  live everyone = await Server.people.list()
  live waiting_first = @everyone.sorted_by(person => (not is_waiting(person), person.name[..]))

  // This is a copy, so that an edit is refused if the name changes at any time after it's begun.
  var renaming: Person? = none

  <title>"People"</title>
  <main class="flow">
    <hgroup>
      <h1>"People"</h1>
      <p>"Anyone can join, but they see nothing until you let them in."</p>
    </hgroup>
    <div class="columns">
      <ul class="list card wide">
        for person in @waiting_first {
          <PersonRow person={person} on.rename={@renaming = person}/>
        }
      </ul>
      <InvitationForm/>
    </div>
    if @renaming is some(person) {
      <RenameDialog person={person} on.close={@renaming = none}/>
    }
  </main>
}

fn is_waiting(person: Person) -> Bool { person.role is :newcomer and not person.is_disabled }

view PersonRow(person: Person, on.rename) {
  <li tabindex="-1">
    <Avatar name={person.name}/>
    <div>{person.name} <small>{person.email}</small></div>
    if person.role is :landlord { <span class="badge primary">"Landlord"</span> }
    if person.is_invited { <span class="badge">"Invited"</span> }
    if person.is_disabled { <span class="badge danger">"Barred"</span> }
    if is_waiting(person) {
      <button
        class="primary"
        aria-label="Let {person.name} in"
        on.click={await Server.people.set_role(person.id, :regular)}
      >
        "Let in"
      </button>
    }
    if person.may_change { <PersonMenu person={person} on.rename={on.rename()}/> }
  </li>
}

view PersonMenu(person: Person, on.rename) {
  <menus.Menu class="ghost icon" aria-label="More for {person.name}">
    view label() { <Icon name={icons.ellipsis}/> }
    <menus.MenuItem on.click={on.rename()}>"Rename"</menus.MenuItem>
    for role in Role.all if role != person.role {
      <menus.MenuItem on.click={await Server.people.set_role(person.id, role)}>
        "Make {role.name}"
      </menus.MenuItem>
    }
    <menus.MenuItem on.click={await Server.people.set_disabled(person.id, not person.is_disabled)}>
      if person.is_disabled { "Lift the bar" } else { "Bar" }
    </menus.MenuItem>
    if person.is_invited {
      <menus.MenuItem on.click={await Server.people.withdraw(person.id)}>
        "Withdraw the invitation"
      </menus.MenuItem>
    }
  </menus.Menu>
}

view RenameDialog(person: Person, on.close) {
  var draft = Draft.of(person.name)

  <dialog.Dialog aria-label="Rename {person.name}" on.close={on.close()}>
    <form
      edits={edit @draft}
      key={person.id}
      data-never-store=""
      on.submit={
        await Server.people.rename(person.id, form)
        await on.close()
      }
    >
      <h2>"Rename {person.name}"</h2>
      <Field label="New name" value={edit @draft} required autocomplete="off" autofocus/>
      <footer>
        <button type="button" on.click={on.close()}>"Cancel"</button>
        <button class="primary">"Save name"</button>
      </footer>
    </form>
  </dialog.Dialog>
}

view InvitationForm() {
  <form
    class="card"
    on.submit={
      await Server.people.invite(form)
      form.reset()
    }
  >
    <h2>"Invite someone"</h2>
    <Field label="Their name" name="name" required autocomplete="off"/>
    <Field label="Their email" name="email" type="email" required autocomplete="off"/>
    <label>
      "Their role"
      <select name="role">
        for role in [Role.regular, Role.landlord] {
          <option value={role}>{role.name}</option>
        }
      </select>
    </label>
    <p class="muted">"A landlord can demote or bar any other landlord, including you."</p>
    <button>"Invite"</button>
  </form>
}
