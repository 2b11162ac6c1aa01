// The team's first screen: what's uneven across the sale, and when each plane can close.
import icons { Icon }
import ../../src/planes { ListedPlane }
import ./dates
import ./layout { Shell }
import ./plane_forms { NewPlaneDialog }
import ./planes_table { PlanesTable }
import ./remedy { EvenOutButton, Shortfalls }

view PlanesScreen() at "/planes" in Shell {
  live listed = await Server.planes.list()
  live uneven = @listed.filter(plane => plane.outlook.stage is :uneven)
  var is_adding = false

  <title>"Planes"</title>
  <header>
    <hgroup><h1>"Planes for sale"</h1><p>{dates.zone_note()}</p></hgroup>
    <button class="primary" on.click={@is_adding = true}>
      <Icon name={icons.plus}/>"Add a plane"
    </button>
  </header>
  if @listed.is_empty() {
    <FirstSteps/>
  } else {
    <Totals listed={@listed}/>
  }
  if not @uneven.is_empty() {
    <section>
      <h2>"Releases that would even things out"</h2>
      <div class="remedies">
        for plane in @uneven { <RemedyCard plane={plane}/> }
      </div>
    </section>
  }
  if not @listed.is_empty() {
    <section><h2>"When bidding can close"</h2><PlanesTable listed={@listed}/></section>
  }
  if @is_adding { <NewPlaneDialog on.close={@is_adding = false}/> }
}

view Totals(listed: [ListedPlane]) {
  live open = listed.map(plane => plane.outlook).filter(it => it.stage is not :closed)
  live uneven_count = @open.count(it => it.stage is :uneven)
  live ready_count = @open.count(it => it.stage is :ready)
  live next_close = @open
    .filter(it => it.stage is :waiting and it.absent.is_empty() and it.unanswered.is_empty())
    .filter_map(it => it.wait?.until)
    .min()

  <dl class="stats">
    <div>
      <dt>"Uneven planes"</dt>
      <dd class.warning={@uneven_count > 0}>"{@uneven_count} of {@open.size}"</dd>
    </div>
    <div><dt>"Releases needed"</dt><dd>"{@open.sum(it => it.remedy.gaps.size)}"</dd></div>
    <div><dt>"Ready to close"</dt><dd class.success={@ready_count > 0}>"{@ready_count}"</dd></div>
    <div>
      <dt>"Next to be ready"</dt>
      <dd>
        if @next_close is some(at) { "{dates.day(at.round_up(1m))}" } else { "–" }
      </dd>
    </div>
  </dl>
}

view RemedyCard(plane: ListedPlane) {
  live aircraft = plane.terms.aircraft

  <article class="card stack">
    <div class="row">
      <hgroup>
        <h3><a href="/planes/{plane.id}">{@aircraft.registration}</a></h3>
        <p>{@aircraft.model}</p>
      </hgroup>
      <EvenOutButton plane={plane} class="end"/>
    </div>
    <Shortfalls plane={plane}/>
  </article>
}

view FirstSteps() {
  <ol class="first-steps">
    <li>
      <h2>"List the planes"</h2><p>"Give each the minimum number of days that its bidders need."</p>
    </li>
    <li>
      <h2>"Add the bidders"</h2>
      <p>"Invite their people, and say which planes each is interested in."</p>
    </li>
    <li>
      <h2>"Release fact sheets"</h2>
      <p>"You'll be shown whenever one bidder knows more than its rivals."</p>
    </li>
    <li>
      <h2>"Close the bidding"</h2>
      <p>"That's possible once everyone has had the same sheets for long enough."</p>
    </li>
  </ol>
}
