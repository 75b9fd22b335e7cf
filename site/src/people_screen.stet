// The coordinator's list of accounts. For anyone else the query is refused, and they get the error
// page.
import icons { Icon }
import unicode
import extra/data_table { DataTable }
import widgets/dialog
import widgets/menus { Menu, MenuItem }
import widgets/toasts
import ../../src/account { UserName }
import ../../src/people { Person }
import ../../src/roles { Role }
import ./layout { Field, Shell }

view PeopleScreen() at "/people" in Shell {
  live everyone = await Server.people.list()
  live columns = [
    data_table.column("name", "Name"),
    data_table.column("email", "Email"),
    data_table.column("role", "Role", filter: true),
    data_table.actions_column("Change"),
  ]
  live table = data_table.table(@everyone, person => person.id, @columns, default_sort: "-role")

  <title>"People"</title>
  <header>
    <hgroup>
      <h1>"People"</h1>
      <p>
        "Whoever joins by themselves is a buyer. Invite your makers, or change their role here."
      </p>
    </hgroup>
  </header>
  <div class="with-aside">
    <div class="card">
      <DataTable table={@table} label="People">
        view cell(person, field) {
          match field {
            "name" => <NameCell person={person}/>
            "actions" => if person.may_change { <PersonMenu person={person}/> }
            else => "{@table.cell_text(person, field)}"
          }
        }
      </DataTable>
    </div>
    <InvitationForm everyone={@everyone}/>
  </div>
}

view NameCell(person: Person) {
  "{person.name} "
  if person.is_disabled {
    <span class="badge danger">"Disabled"</span>
  } else if person.is_invited {
    <span class="badge">"Invited"</span>
  }
}

view PersonMenu(person: Person) {
  <Menu class="ghost icon small" aria-label="Change {person.email}">
    view label() { <Icon name={icons.ellipsis}/> }
    for role in Role.all if role != person.role and role is not :buyer key role {
      <MenuItem
        on.click={
          if await is_sure_of(person, role) { await Server.people.set_role(person.id, role) }
        }
      >
        "Make a {role.name}"
      </MenuItem>
    }
    <MenuItem
      on.click={
        if person.is_disabled {
          await Server.people.set_disabled(person.id, false)
        } else if await is_sure_of_disabling(person) {
          await Server.people.set_disabled(person.id, true)
        }
      }
    >
      if person.is_disabled { "Enable" } else { "Disable" }
    </MenuItem>
    if person.is_invited {
      <MenuItem on.click={await Server.people.withdraw(person.id)}>
        "Withdraw the invitation"
      </MenuItem>
    }
  </Menu>
}

// Only asks about the change that can't be undone.
fn is_sure_of(person: Person, role: Role) -> Bool {
  if person.role is not :buyer or role is :buyer { return true }
  await dialog.confirm(
    "Make {person.name} a {role.name}?",
    detail: "This can't be undone. A maker or a coordinator can't make offers, and can never be a buyer again.",
    accept: "Change the role",
  )
}

// The offers are counted now, since one may have been made since the list was drawn.
fn is_sure_of_disabling(person: Person) -> Bool {
  count = await Server.people.open_offer_count(person.id)
  if count == 0 { return true }
  await dialog.confirm(
    "Disable {person.name}?",
    detail: "This declines their {count.with_noun("open offer", "open offers")} for good, even if you enable them again.",
    accept: "Disable and decline",
    is_destructive: true,
  )
}

view InvitationForm(everyone: List<Person>) {
  // Returns whether it was sent. Inviting someone again sets their role too.
  fn invite(name: UserName, email: Text, role: Role) -> Bool {
    address = unicode.lower(email.trim())
    earlier = everyone.first_where(it => it.is_invited and unicode.lower(it.email) == address)
    if earlier is some(person) and not await is_sure_of(person, role) { return false }
    await Server.people.invite(name, email, role)
    true
  }

  <form
    class="card"
    on.submit={
      if await invite(form) {
        form.reset()
        toasts.show("The invitation is on its way.", kind: :success)
      }
    }
  >
    <h2>"Invite someone"</h2>
    <Field label="Their name" name="name" required autocomplete="off"/>
    <Field label="Their email" name="email" type="email" required autocomplete="off"/>
    <label>
      "Their role"
      <select name="role" value="maker">
        for role in Role.all key role { <option value={role}>{role.name}</option> }
      </select>
    </label>
    <small class="muted">
      "A coordinator sees every share, and can demote or disable any other, including you."
    </small>
    <button class="primary">"Invite"</button>
  </form>
}
