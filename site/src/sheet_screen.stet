// One fact sheet, as the deal team sees it.
import calls
import router
import widgets/dialog
import ../../src/entries
import ../../src/planes
import ../../src/questions
import ../../src/sheets { ListedSheet, SheetText }
import ./layout { BackLink, Shell }
import ./paper { CorrectedBy, Corrects, Paper }
import ./questions_table { address_of }
import ./release_panel { ReleasePanel }
import ./sheet_forms { EditSheetDialog, NewSheetDialog }

view SheetScreen(plane_id: Text, id: Text) at "/planes/{plane_id}/sheets/{id}" in Shell {
  live plane = await Server.planes.one(plane_id)
  live sheet = await Server.sheets.one(plane_id, id)
  live entrants = await Server.entries.of_plane(plane_id)
  live others = await Server.sheets.of_plane(plane_id)
  live asked = await Server.questions.of_plane(plane_id)
  live is_draft = @sheet.holders.is_empty()
  live registration = @plane.terms.aircraft.registration

  <title>{@sheet.wording.title}</title>
  <div class="row">
    <BackLink href="/planes/{plane_id}" label={@registration}/>
    if @plane.outlook.stage is not :closed {
      if @is_draft { <DraftButtons sheet={@sheet}/> } else { <CorrectButton sheet={@sheet}/> }
    }
  </div>
  for other in @others {
    href: Href = "/planes/{plane_id}/sheets/{other.id}"
    if other.corrects == id and not other.holders.is_empty() {
      <CorrectedBy href={href} title={other.wording.title}/>
    }
    if @sheet.corrects == other.id { <Corrects href={href} title={other.wording.title}/> }
  }
  for question in @asked if question.progress is :waiting and question.sheet_id == id {
    <p class="alert will-answer">
      <span>
        "Releasing this to {question.firm.short_name} answers its "
        <a href={address_of(question)}>"question {question.number}"</a>
        "."
      </span>
    </p>
  }
  <div class="with-aside">
    <Paper registration={@registration} wording={@sheet.wording}>
      "Written by {@sheet.author}. "
      if @is_draft {
        "This is a draft, which no bidder can see."
      } else {
        "It has been released, so it can't be changed."
      }
    </Paper>
    <ReleasePanel plane={@plane} sheet={@sheet} entrants={@entrants}/>
  </div>
}

view DraftButtons(sheet: ListedSheet) {
  live decision =
    calls.deciding_on(SheetText { plane_id: sheet.plane_id, id: sheet.id, wording: sheet.wording })
  var is_editing = false

  fn delete() {
    if await dialog.confirm("Delete this draft?", accept: "Delete it", is_destructive: true) {
      await Server.sheets.delete(@decision.seen)
      router.push("/planes/{sheet.plane_id}")
    }
  }

  <div class="row end">
    <button class="ghost" on.click={await delete()}>"Delete"</button>
    <button on.click={@is_editing = true}>"Edit the draft"</button>
  </div>
  if @is_editing {
    <EditSheetDialog sheet={sheet} on.close={@is_editing = false}/>
  }
}

view CorrectButton(sheet: ListedSheet) {
  var is_writing = false

  <button class="end" on.click={@is_writing = true}>"Write a correction"</button>
  if @is_writing {
    <NewSheetDialog plane_id={sheet.plane_id} original={copy sheet} on.close={@is_writing = false}/>
  }
}
