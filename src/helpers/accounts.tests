// The people in a scene, each as a client that's signed in.
import test_tabs { BrowserTab }
import server/scenarios { anonymous, as_user, Checkpoint, checkpoint, TestClient }
import ../account
import ../people
import ../reset
import ./inbox { mailed_code }

// The settings in `play` add a deal lead, who is `signed_in("admin")`.
pub fn signed_in(name: Str) -> TestClient {
  signing_in = Server.account.sign_in("{name}@example.com", "a-password")
  as_user(name).with_login(anonymous().post_call(signing_in))
}

pub fn sign_in_by_form(tab: BrowserTab, name: Str, password: Str) {
  tab.type("Email", "{name}@example.com")
  tab.type("Password", password)
  tab.click("Sign in")
}

// Returns someone whom the first lead has invited to the team.
pub fn teammate(name: Str) -> TestClient {
  since = checkpoint()
  signed_in("admin").send(Server.people.invite_to_team(name, "{name}@example.com"))
  accept(name, since)
}

// Returns someone who has been invited to act for a bidder.
pub fn person_at(bidder_id: Str, name: Str) -> TestClient {
  let_in(signed_in("admin"), bidder_id, name)
  signed_in(name)
}

pub fn let_in(team: TestClient, bidder_id: Str, name: Str) {
  since = checkpoint()
  team.send(Server.people.invite_to_room(bidder_id, name, "{name}@example.com"))
  anonymous().send(Server.reset.set_password(mailed_code(name, since), "a-password"))
}

pub fn accept(name: Str, since: Checkpoint) -> TestClient {
  anonymous().send(Server.reset.set_password(mailed_code(name, since), "a-password"))
  signed_in(name)
}

pub fn id_of(team: TestClient, name: Str) -> Text {
  everyone = team.send(Server.people.list())
  copy (everyone.first_where(it => it.email == "{name}@example.com") else panic("not listed")).id
}
