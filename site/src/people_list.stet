// The people on the team or at a bidder, and the form that invites another.
import avatar { Avatar }
import icons { Icon }
import widgets/menus
import widgets/toasts
import ../../src/account { UserName }
import ../../src/people { Person }

// How many people could read a sheet that was released to this bidder.
pub fn count_readers(everyone: [Person], bidder_id: Str) -> Int {
  everyone.count(person => person.bidder_id == bidder_id and person.status is :active)
}

pub view PeopleList(people: [Person], empty: Str = "") {
  if people.is_empty() { <p class="empty">{empty}</p> }
  <ul class="list people">
    for person in people { <PersonRow person={person}/> }
  </ul>
}

view PersonRow(person: Person) {
  <li tabindex="-1">
    <Avatar name={person.name}/>
    <div>{person.name}<small>{person.email}</small></div>
    if person.role is :lead { <span class="badge primary">"Lead"</span> }
    match person.status {
      :invited => <span class="badge warning">"Invited"</span>
      :disabled => <span class="badge">"Disabled"</span>
      :active => ""
    }
    if person.may_change { <PersonMenu person={person}/> }
  </li>
}

view PersonMenu(person: Person) {
  live is_lead = person.role is :lead
  live is_disabled = person.status is :disabled

  <menus.Menu class="ghost icon" aria-label="Change {person.email}">
    view label() { <Icon name={icons.ellipsis}/> }
    if person.role is not :bidder {
      <menus.MenuItem on.click={await Server.people.set_lead(person.id, not @is_lead)}>
        if @is_lead { "Remove as lead" } else { "Make a lead" }
      </menus.MenuItem>
    }
    if person.status is :invited {
      <menus.MenuItem on.click={await invite_again(person)}>"Send a new link"</menus.MenuItem>
      <menus.MenuItem on.click={await Server.people.withdraw(person.id)}>
        "Cancel the invitation"
      </menus.MenuItem>
    } else {
      <menus.MenuItem on.click={await Server.people.set_disabled(person.id, not @is_disabled)}>
        if @is_disabled { "Enable the account" } else { "Disable the account" }
      </menus.MenuItem>
    }
  </menus.Menu>
}

fn invite_again(person: Person) {
  if person.bidder_id is some(bidder_id) {
    await Server.people.invite_to_room(bidder_id, person.name, person.email)
  } else {
    await Server.people.invite_to_team(person.name, person.email)
  }

  toasts.show("A new link is on its way.", kind: :success)
}

pub data Invitee { name: UserName, email: Text }

pub view InviteForm(on.invite: Invitee) {
  <form
    class="inline-form"
    on.submit={
      await on.invite(form)
      form.reset()
      toasts.show("The invitation is on its way.", kind: :success)
    }
  >
    <div>
      <input name="name" aria-label="Their name" placeholder="Name" required autocomplete="off"/>
    </div>
    <div>
      <input
        name="email"
        type="email"
        aria-label="Their email"
        placeholder="Email"
        required
        autocomplete="off"
      />
    </div>
    <button>"Invite"</button>
  </form>
}
