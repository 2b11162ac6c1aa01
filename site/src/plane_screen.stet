// One plane, as the deal team sees it.
import icons { Icon }
import locale
import extra/data_table { Query }
import ../../src/account
import ../../src/cut_offs { CutOff }
import ../../src/disclosures
import ../../src/entries { Entrant }
import ../../src/people
import ../../src/planes
import ../../src/questions
import ../../src/sheets { SheetText }
import ./close_button { CloseButton }
import ./cut_off_form { CutOffButton }
import ./dates
import ./entrants { Entrants }
import ./layout { BackLink, Shell }
import ./mention_check { NamedBidders }
import ./people_list { count_readers }
import ./plane_forms { EditPlaneDialog }
import ./questions_table { QuestionsTable }
import ./remedy { EvenOutButton, Shortfalls }
import ./sheet_forms { NewSheetDialog }
import ./sheet_grid { SheetGrid }
import ./verdict { Verdict }

view PlaneScreen(id: Text) at "/planes/{id}" in Shell {
  live plane = await Server.planes.one(id)
  live entrants = await Server.entries.of_plane(id)
  live plane_sheets = await Server.sheets.of_plane(id)
  live findings = await Server.disclosures.of_plane(id)
  live asked = await Server.questions.of_plane(id)
  live me = await Server.account.me()
  live is_open = @plane.outlook.stage is not :closed
  live aircraft = @plane.terms.aircraft
  live drafts = @plane_sheets
    .filter(it => it.holders.is_empty())
    .map(it => SheetText { plane_id: id, id: it.id, wording: it.wording })
  live record_filter = Query {}.with_filter("plane", @aircraft.registration, true).filter
  var is_editing = false
  var is_writing = false

  <title>{@aircraft.registration}</title>
  <BackLink href="/planes" label="All planes"/>
  <header>
    <hgroup><h1>{@aircraft.registration}</h1><p>{@aircraft.summary()}</p></hgroup>
    <a class="button ghost" href="/record?filter={@record_filter}">
      <Icon name={icons.scroll_text}/>"Its record"
    </a>
    if @is_open {
      <button class="ghost" on.click={@is_editing = true}>"Edit"</button>
    }
  </header>
  <Verdict plane={@plane}>
    if @plane.outlook.stage is :ready and @me.is_lead {
      <CloseButton
        plane={@plane}
        withdrawn={@entrants.filter(it => it.is_withdrawn)}
        drafts={@drafts}
      />
    }
  </Verdict>
  if @is_open { <LockedOutWarning entrants={@entrants}/> }
  <NamedBidders plane_id={id} findings={@findings}/>
  if @plane.outlook.stage is :uneven {
    <div class="card stack">
      <div class="row">
        <h2>"Releases that would even things out"</h2>
        <EvenOutButton plane={@plane} class="primary end"/>
      </div>
      <Shortfalls plane={@plane}/>
    </div>
  }
  <section>
    <header>
      <h2>"Fact sheets"</h2>
      if @is_open {
        <button on.click={@is_writing = true}><Icon name={icons.pen_line}/>"Write a sheet"</button>
      }
    </header>
    <SheetGrid plane={@plane} sheets={@plane_sheets} entrants={@entrants}/>
  </section>
  if @is_writing {
    <NewSheetDialog plane_id={id} on.close={@is_writing = false}/>
  }
  <section>
    <header>
      <hgroup>
        <h2>"Questions"</h2>
        <p class="cut-off">
          if @plane.outlook.cut_off is some(at) {
            "Cut-off: {dates.in_full(at)}"
          } else {
            "No cut-off"
          }
        </p>
      </hgroup>
      if @is_open and @me.is_lead {
        <CutOffButton cut_off={CutOff { plane_id: id, at: @plane.outlook.cut_off }}/>
      }
    </header>
    if @asked.is_empty() {
      <p class="muted">"No bidder has asked about this plane."</p>
    } else {
      <QuestionsTable questions={@asked} label="Questions" has_planes={false}/>
    }
  </section>
  <Entrants plane_id={id} entrants={@entrants} is_open={@is_open}/>
  if @is_editing {
    <EditPlaneDialog plane={@plane} drafts={@drafts} on.close={@is_editing = false}/>
  }
}

// A bidder's days go on running if its people are disabled, so the team should know of that too.
view LockedOutWarning(entrants: [Entrant]) {
  live everyone = Server.people.list()

  people = @everyone else return
  locked_out =
    entrants.filter(it => not it.is_withdrawn and count_readers(people, it.bidder_id) == 0)

  if not locked_out.is_empty() {
    names = locale.list(locked_out.map(it => it.firm.short_name), :disjunction)
    <p class="alert locked-out">
      <Icon name={icons.user_x}/>
      <span>
        "Nobody at {names} can sign in to read their sheets. "
        <a href="/bidders">"Invite their people"</a>
      </span>
    </p>
  }
}
