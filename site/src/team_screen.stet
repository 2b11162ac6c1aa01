// The deal team's own accounts.
import ../../src/account
import ../../src/people
import ./layout { Shell }
import ./people_list { InviteForm, PeopleList }

view TeamScreen() at "/team" in Shell {
  live everyone = await Server.people.list()
  live me = await Server.account.me()

  <title>"Deal team"</title>
  <header>
    <hgroup>
      <h1>"Deal team"</h1>
      <p>"Everyone here sees the whole sale. Only a lead can close bidding or change the team."</p>
    </hgroup>
  </header>
  <div class="card stack reading-width">
    <PeopleList people={@everyone.filter(person => person.role is not :bidder)}/>
    if @me.is_lead {
      <InviteForm on.invite={await Server.people.invite_to_team(value.name, value.email)}/>
      <small class="muted">"A lead can demote or disable any other lead, including you."</small>
    }
  </div>
}
