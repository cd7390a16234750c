// The landlord's list of accounts. For a tenant the query is refused, and they get the error page.
import avatar { Avatar }
import widgets/dialog
import widgets/toasts
import ../../src/people { Person }
import ../../src/roles { Role }
import ./layout { Field, Shell }

view PeopleScreen() at "/people" in Shell {
  live everyone = await Server.people.list()
  live invited_landlords = @everyone.filter(it => it.is_invited and it.role is :landlord)

  <title>"People"</title>
  <hgroup>
    <h1>"People"</h1>
    <p>"Everyone who can sign in. A tenant is invited when you add their tenancy."</p>
  </hgroup>
  <ul class="list">
    for person in @everyone {
      <PersonRow person={person} invited_landlords={@invited_landlords}/>
    }
  </ul>
  <form
    class="card form-card"
    on.submit={
      await Server.people.invite(form)
      form.reset()
    }
  >
    <hgroup>
      <h2>"Invite another landlord"</h2>
      <p>"A partner or an agent can do all that you can, and can demote or disable you."</p>
    </hgroup>
    <Field label="Their name" name="name" required autocomplete="off"/>
    <Field label="Their email" name="email" type="email" required autocomplete="off"/>
    <input type="hidden" name="role" value="landlord"/>
    <footer><button class="primary">"Invite"</button></footer>
  </form>
}

view PersonRow(person: Person, invited_landlords: [Person]) {
  <li tabindex="-1">
    <Avatar name={person.name}/>
    <div>{person.name}<small>{person.email}</small></div>
    if person.role is :landlord { <span class="badge primary">"Landlord"</span> }
    if person.is_invited { <span class="badge warning">"Invited"</span> }
    if person.is_disabled { <span class="badge">"Disabled"</span> }
    if person.may_change {
      <PersonButtons person={person} invited_landlords={invited_landlords}/>
    }
  </li>
}

view PersonButtons(person: Person, invited_landlords: [Person]) {
  // Removing a landlord ends every invitation to be one, so this names those people and asks first.
  fn agrees_to(verb: Str) -> Bool {
    if person.role is not :landlord or person.is_invited or invited_landlords.is_empty() {
      return true
    }

    names = invited_landlords.map(it => "{it.name} ({it.email})").join(", ")
    await dialog.confirm(
      "{verb} {person.name}?",
      detail: "This also ends every waiting invitation to be a landlord: {names}. Their links won't work again, but you can invite them afresh.",
      accept: "{verb} and end invitations",
      is_destructive: true,
    )
  }

  if person.is_invited and not person.is_disabled { <InviteAgain person={person}/> }
  for role in Role.all.filter(it => not person.has_tenancy and it != person.role) key role {
    <button
      class="small"
      aria-label="Make {person.email} {role.name}"
      on.click={if await agrees_to("Demote") { await Server.people.set_role(person.id, role) }}
    >
      "Make {role.name}"
    </button>
  }

  verb = if person.is_disabled { "Enable" } else { "Disable" }

  <button
    class="small"
    aria-label="{verb} {person.email}"
    on.click={
      is_disabling = not person.is_disabled
      if not is_disabling or await agrees_to("Disable") {
        await Server.people.set_disabled(person.id, is_disabling)
      }
    }
  >
    {verb}
  </button>
  if person.is_invited and not person.has_tenancy {
    <button
      class="small"
      aria-label="Delete {person.email}"
      on.click={await Server.people.withdraw(person.id)}
    >
      "Delete"
    </button>
  }
}

view InviteAgain(person: Person) {
  var is_open = false

  <button class="small" aria-label="Invite {person.name} again" on.click={@is_open = true}>
    "Invite again"
  </button>
  if @is_open {
    <dialog.Dialog aria-label="Invite again" on.close={@is_open = false}>
      <hgroup>
        <h2>"Send {person.name} a new link"</h2><p>"The earlier one will stop working."</p>
      </hgroup>
      // allow(unchecked-edit): The link goes to the address that's typed, whatever was saved.
      <form
        on.submit={
          await Server.people.invite_again(person.id, form)
          toasts.show("Invitation sent", kind: :success)
          @is_open = false
        }
      >
        <Field label="Email" name="email" type="email" value={person.email} required/>
        <footer>
          <button type="button" on.click={@is_open = false}>"Cancel"</button>
          <button class="primary">"Send invitation"</button>
        </footer>
      </form>
    </dialog.Dialog>
  }
}
