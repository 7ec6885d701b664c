// The staff's list of accounts. For anyone else the query is refused, and they get the error page.
import calls
import icons { Icon }
import extra/data_table
import widgets/dialog
import widgets/menus
import widgets/toasts
import ../../src/account
import ../../src/people { Named, Person }
import ../../src/roles { Role }
import ./layout { Field, Shell }

view PeopleScreen() at "/people" in Shell {
  live everyone = await Server.people.list()
  live is_instructor = await Server.account.is_instructor()
  live is_joining_open = await Server.account.is_joining_open()
  live columns = [
    data_table.column("name", "Name"),
    data_table.column("email", "Email"),
    data_table.column("role", "Role", filter: true),
    data_table.actions_column("Actions"),
  ]
  live table =
    data_table.table(@everyone, person => person.id, @columns, default_sort: "-role,name")
  var is_inviting = false
  var renaming_id: Text? = none

  <title>"People"</title>
  <header>
    <hgroup>
      <h1>"People"</h1>
      <p>"Assistants and instructors can read every thread, and see every answer."</p>
    </hgroup>
    <button class="primary" on.click={@is_inviting = true}>
      <Icon name={icons.user_plus}/>"Invite someone"
    </button>
  </header>
  <Joining is_open={@is_joining_open} is_instructor={@is_instructor}/>
  <data_table.DataTable table={@table} label="People">
    view cell(person, field) {
      match field {
        "role" => <Standing person={person}/>
        "actions" => if person.may_change {
          <PersonMenu
            person={person}
            is_instructor={@is_instructor}
            on.rename={@renaming_id = person.id}
          />
        }
        else => "{@table.cell_text(person, field)}"
      }
    }
  </data_table.DataTable>
  if @is_inviting {
    <Invitation is_instructor={@is_instructor} on.close={@is_inviting = false}/>
  }
  if @everyone.first_where(it => it.id == @renaming_id) is some(person) {
    <Renaming key={person.id} person={person} on.close={@renaming_id = none}/>
  }
}

view Joining(is_open: Bool, is_instructor: Bool) {
  <div class="card row joining">
    <p role="status">
      if is_open {
        <b>"Joining is open."</b>
        " Anyone can create an account, or several, each with its own tries."
      } else {
        <b>"Joining is closed."</b>
        " Only people who are invited can get an account."
      }
    </p>
    if is_instructor {
      <button on.click={await Server.people.set_joining(not is_open)}>
        if is_open { "Close joining" } else { "Reopen joining" }
      </button>
    }
  </div>
}

view Standing(person: Person) {
  <span class="row facts">
    <span class="badge" class.primary={person.role is not :student}>{person.role.name}</span>
    if person.is_invited { <span class="badge warning">"invited"</span> }
    if person.is_disabled { <span class="badge danger">"disabled"</span> }
  </span>
}

view PersonMenu(person: Person, is_instructor: Bool, on.rename) {
  action give_role(role: Role) {
    skip if running

    // Demoting someone again wouldn't make them forget the answers.
    if person.role is :student {
      detail = "They'll see every answer, and every student's results."
      if not await dialog.confirm(
        "Add {person.email} to the staff?",
        detail: detail,
        accept: "Add them",
      ) {
        return
      }
    }

    await Server.people.set_role(person.id, role)
  }

  <menus.Menu class="ghost icon small" aria-label="Change {person.email}">
    view label() { <Icon name={icons.ellipsis}/> }
    <menus.MenuItem on.click={on.rename()}>"Rename"</menus.MenuItem>
    for role in Role.all.filter(it => is_instructor and it != person.role) key role {
      <menus.MenuItem on.click={give_role(role)}>"Make {role.name}"</menus.MenuItem>
    }
    <menus.MenuItem on.click={await Server.people.set_disabled(person.id, not person.is_disabled)}>
      if person.is_disabled { "Enable" } else { "Disable" }
    </menus.MenuItem>
    if person.is_invited {
      <menus.MenuItem on.click={await Server.people.withdraw(person.id)}>
        "Withdraw the invitation"
      </menus.MenuItem>
    }
  </menus.Menu>
}

// This decides on the name, where other forms edit a draft. A draft that hadn't been typed in yet
// would take up someone else's new name without a word, and then overwrite it.
view Renaming(person: Person, on.close) {
  live decision = calls.deciding_on(Named { id: person.id, name: person.name })

  <dialog.Dialog aria-label="Rename someone" on.close={on.close()}>
    <form
      on.submit={
        await Server.people.rename(@decision.seen, form) catch error {
          if error.code != "changed_elsewhere" { fail error }
          fail calls.invalid(
            "Their name has changed since you opened this. Save again to replace it."
          )
        }

        toasts.show("The new name is saved.", kind: :success)
        on.close()
      }
    >
      <h2>"Rename someone"</h2>
      <p>"{person.email} is called “{person.name}”."</p>
      <Field label="New name" name="name" value={person.name} required autocomplete="off"/>
      <footer>
        <button type="button" on.click={on.close()}>"Cancel"</button>
        <button class="primary">"Save"</button>
      </footer>
    </form>
  </dialog.Dialog>
}

view Invitation(is_instructor: Bool, on.close) {
  <dialog.Dialog aria-label="Invite someone" on.close={on.close()}>
    <form
      on.submit={
        await Server.people.invite(form)
        toasts.show("The invitation is on its way.", kind: :success)
        on.close()
      }
    >
      <h2>"Invite someone"</h2>
      <Field label="Their name" name="name" required autocomplete="off"/>
      <Field label="Their email" name="email" type="email" required autocomplete="off"/>
      <label>
        "Their role"
        <select name="role">
          for role in Role.all.filter(it => is_instructor or it is :student) key role {
            <option value={role}>{role.name}</option>
          }
        </select>
      </label>
      if is_instructor {
        <small class="muted">
          "An instructor can demote or disable any other instructor, including you."
        </small>
      }
      <footer>
        <button type="button" on.click={on.close()}>"Cancel"</button>
        <button class="primary">"Invite"</button>
      </footer>
    </form>
  </dialog.Dialog>
}
