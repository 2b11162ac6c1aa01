// The releases that would even out one plane, and the button that makes them.
import calls
import icons { Icon }
import locale
import widgets/dialog
import widgets/toasts
import ../../src/planes { ListedPlane }
import ../../src/releases
import ./mention_check { confirm_mentions }

pub view Shortfalls(plane: ListedPlane) {
  <ul class="list shortfalls">
    for shortfall in plane.outlook.shortfalls {
      <li>
        <div>
          <a href="/planes/{plane.id}/sheets/{shortfall.sheet_id}">{shortfall.title}</a>
          if shortfall.held_by.is_empty() {
            <small>"A correction that no remaining bidder has"</small>
          } else {
            <small>"Only told to {locale.list(shortfall.held_by)}"</small>
          }
        </div>
        <p class="row owed">
          "Release to"
          for i, name in shortfall.owed_to key i { <span class="badge warning">{name}</span> }
        </p>
      </li>
    }
  </ul>
}

pub view EvenOutButton(plane: ListedPlane, ...button) {
  live decision = calls.deciding_on(plane.outlook.remedy)
  live releases = plane.outlook.remedy.gaps.size.with_noun("release", "releases")
  live registration = plane.terms.aircraft.registration

  fn even_out() {
    owed = plane.outlook.shortfalls.map(it => "“{it.title}” goes to {locale.list(it.owed_to)}.")
    detail = "{owed.join(" ")} A release can't be taken back."
    if await dialog.confirm(
      "Make {@releases} for {@registration}?",
      detail: detail,
      accept: "Even it out",
    ) {
      done = "The bidders for {@registration} are now even."
      confirmed = await confirm_mentions(plane.id, :releases(plane.outlook.remedy.gaps)) else return
      await Server.releases.even_out(@decision.seen, confirmed)
      toasts.show(done, kind: :success)
    }
  }

  <button on.click={await even_out()} ...><Icon name={icons.scale}/>"Make {@releases}"</button>
}
