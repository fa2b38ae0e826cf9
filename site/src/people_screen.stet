// The butchers' list of accounts. A customer's query is refused, and they get the error page.
import extra/data_table { column, DataTable }
import ../../src/account
import ../../src/people { Person }
import ../../src/roles { Role }
import ./layout { Field, Shell }

view PeopleScreen() at "/people" in Shell {
  live everyone = await Server.people.list()
  live is_owner = await Server.account.is_owner()

  <title>"People"</title>
  <h1>"People"</h1>
  <PeopleTable everyone={@everyone} is_owner={@is_owner}/>
  <h2>"Invite someone"</h2>
  <form
    class="card short-form"
    on.submit={
      await Server.people.invite(form)
      form.reset()
    }
  >
    <Field label="Their name" name="name" required autocomplete="off"/>
    <Field label="Their email" name="email" type="email" required autocomplete="off"/>
    <label>
      "Their role"
      <select name="role">
        for role in Role.all.filter(it => @is_owner or it is :customer) key role {
          <option value={role}>{role.name}</option>
        }
      </select>
    </label>
    if @is_owner {
      <p class="muted">"An owner can demote or disable any other owner, including you."</p>
    }
    <button class="primary">"Invite"</button>
  </form>
}

view PeopleTable(everyone: List<Person>, is_owner: Bool) {
  live columns = [
    column("name", "Name", cell_class: "wrap"),
    column("email", "Email"),
    column("role", "Role", filter: true, cell_class: "card-top"),
    column("changes", "Change", has_data: false),
  ]
  live table = data_table.table(everyone, person => person.id, @columns, default_sort: "-role")

  <DataTable table={@table} label="Accounts">
    view cell(person, field) {
      match field {
        "changes" => <PersonButtons person={person} is_owner={is_owner}/>
        "role" if person.is_invited => "{@table.cell_text(person, field)}, invited"
        else => "{@table.cell_text(person, field)}"
      }
    }
  </DataTable>
}

view PersonButtons(person: Person, is_owner: Bool) {
  <div class="row" tabindex="-1">
    if person.may_change {
      for role in Role.all.filter(it => is_owner and it != person.role) key role {
        <button
          class="small"
          aria-label="Make {person.email} {role.name}"
          on.click={await Server.people.set_role(person.id, role)}
        >
          "Make {role.name}"
        </button>
      }
      verb = if person.is_disabled { "Enable" } else { "Disable" }
      <button
        class="small"
        aria-label="{verb} {person.email}"
        on.click={await Server.people.set_disabled(person.id, not person.is_disabled)}
      >
        {verb}
      </button>
      if person.is_invited {
        <button
          class="small"
          aria-label="Delete {person.email}"
          on.click={await Server.people.withdraw(person.id)}
        >
          "Delete"
        </button>
      }
    }
  </div>
}
