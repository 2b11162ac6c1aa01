// The planes in a bidder's room, each with the sheets that the bidder has been given and its
// questions.
import icons { Icon }
import ../../src/room { RoomPlane, RoomSheet, Standing }
import ./dates
import ./room_questions { RoomQuestions }

// The team's preview has no links, so that a look by them isn't taken for the bidder's.
pub view RoomPlanes(planes: [RoomPlane], empty: Str, is_preview: Bool = false) {
  if planes.is_empty() { <p class="empty">{empty}</p> }
  for plane in planes key plane.aircraft.registration {
    <article class="card stack room-plane">
      <div class="row">
        <Icon name={icons.plane}/>
        <hgroup><h2>{plane.aircraft.registration}</h2><p>{plane.aircraft.summary()}</p></hgroup>
        <StandingBadge standing={plane.standing}/>
      </div>
      if plane.sheets.is_empty() {
        <p class="muted">"No sheets about this plane have been released to you yet."</p>
      }
      <ul class="list">
        for sheet in plane.sheets {
          <SheetRow
            sheet={sheet}
            is_corrected={plane.sheets.any(it => it.corrects == sheet.number)}
            is_preview={is_preview}
          />
        }
      </ul>
      <RoomQuestions plane={plane} is_preview={is_preview}/>
    </article>
  }
}

view StandingBadge(standing: Standing) {
  match standing {
    :open(some(until)) => <span class="badge primary standing">
      "Open until at least {dates.in_full(until)}"
    </span>
    :open(none) => <span class="badge primary standing">"Bidding is open"</span>
    :closed(at) => <span class="badge standing">"Bidding closed on {dates.day(at)}"</span>
    :withdrawn => <span class="badge standing">"You've withdrawn"</span>
  }
}

view SheetRow(sheet: RoomSheet, is_corrected: Bool, is_preview: Bool) {
  <li>
    <div>
      if is_preview {
        <span class="title">{sheet.wording.title}</span>
      } else {
        <a class="title" href="/room/{sheet.number}">{sheet.wording.title}</a>
      }
      <small>"{sheet.wording.topic.label} · {dates.day_and_time(sheet.released_at)}"</small>
    </div>
    if is_corrected { <span class="badge warning">"Corrected"</span> }
    if sheet.is_new { <span class="badge success">"New"</span> }
  </li>
}
