// The guest master's list of accounts.
import avatar { Avatar }
import icons { Icon }
import text_search
import widgets/dialog
import widgets/menus
import ../../src/people { Person }
import ../../src/roles { Role }
import ./layout { Field, Shell }

view PeopleScreen(edit search: Text = "") at "/people" in Shell {
  live everyone = await Server.people.list()
  live found = @everyone.filter(it => text_search.contains("{it.name} {it.email}", @search))

  <title>"People"</title>
  <header>
    <hgroup>
      <h1>"People"</h1>
      <p>"Guests join by themselves. Invite the monks, so that they can see the reading list."</p>
    </hgroup>
  </header>
  <div class="columns top">
    <div class="stack">
      <input type="search" aria-label="Search" placeholder="Search" value={edit @search}/>
      if @found.is_empty() { <p class="empty">"Nobody has that name or address."</p> }
      <ul class="list">
        for person in @found { <PersonRow person={person}/> }
      </ul>
    </div>
    <InviteForm/>
  </div>
}

view InviteForm() {
  <form
    class="card"
    on.submit={
      await Server.people.invite(form)
      form.reset()
    }
  >
    <h2>"Invite someone"</h2>
    <Field label="Their name" name="name" required autocomplete="off"/>
    <Field label="Their email" name="email" type="email" required autocomplete="off"/>
    <label>
      "Their role"
      <select name="role" value="monk">
        for role in Role.all key role { <option value={role}>{role.label}</option> }
      </select>
    </label>
    <p class="muted">"A guest master can demote or disable any other, including you."</p>
    <button class="primary">"Invite"</button>
  </form>
}

view PersonRow(person: Person) {
  <li tabindex="-1">
    <Avatar name={person.name}/>
    <div>
      {person.name}
      <small>
        "{person.email} · {person.role.label}"
        if person.is_invited { ", invited" }
        if person.is_disabled { ", disabled" }
      </small>
    </div>
    if person.may_change { <PersonMenu person={person}/> }
  </li>
}

view PersonMenu(person: Person) {
  fn set_role(role: Role) {
    question = "Make {person.name} a guest master?"
    detail = "They'll see every request, and can demote or disable you."
    if role is not :guest_master
        or await dialog.confirm(question, detail: detail, accept: "Make guest master") {
      await Server.people.set_role(person.id, role)
    }
  }

  <menus.Menu class="ghost icon" aria-label="Change {person.email}">
    view label() { <Icon name={icons.ellipsis}/> }
    for role in Role.all.filter(it => it != person.role) key role {
      <menus.MenuItem on.click={await set_role(role)}>"Make a {role.label}"</menus.MenuItem>
    }
    <menus.MenuItem on.click={await Server.people.set_disabled(person.id, not person.is_disabled)}>
      if person.is_disabled { "Enable" } else { "Disable" }
    </menus.MenuItem>
    if person.is_invited {
      <menus.MenuItem on.click={await Server.people.withdraw(person.id)}>
        "Withdraw the invitation"
      </menus.MenuItem>
    }
  </menus.Menu>
}
