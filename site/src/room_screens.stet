// What a bidder's people see: their room, and one sheet in it.
import locale
import ../../src/room
import ./layout { BackLink, Shell }
import ./paper { CorrectedBy, Corrects, Paper }
import ./room_planes { RoomPlanes }

view RoomScreen() at "/room" in Shell {
  live mine = await Server.room.mine()
  live new_count = @mine.planes.sum(plane => plane.sheets.count(sheet => sheet.is_new))

  <title>"Your room"</title>
  <div class="stack room">
    <hgroup>
      <p class="eyebrow">"Private room"</p>
      <h1>{@mine.firm_name}</h1>
      <p>
        if @new_count > 0 {
          "You have {@new_count.with_noun("new sheet", "new sheets")}. "
        }
        "The seller's deal team can see when your firm first opens each sheet."
      </p>
    </hgroup>
    <RoomPlanes
      planes={@mine.planes}
      empty="You aren't bidding on any planes yet. The deal team will add those that you're interested in."
    />
  </div>
}

view RoomSheetScreen(number: Int) at "/room/{number}" in Shell {
  live opened = await Server.room.sheet(number)
  live mine = await Server.room.mine()
  live others = @mine.planes.flat_map(plane => plane.sheets)

  task mark_opened {
    if @opened.sheet.is_new { await Server.room.mark_opened(number) }
  }

  <title>{@opened.sheet.wording.title}</title>
  <div class="stack room">
    <BackLink href="/room" label="Your room"/>
    for other in @others {
      if other.corrects == number {
        <CorrectedBy href="/room/{other.number}" title={other.wording.title}/>
      }
      if @opened.sheet.corrects == other.number {
        <Corrects href="/room/{other.number}" title={other.wording.title}/>
      }
    }
    <Paper registration={@opened.aircraft.registration} wording={@opened.sheet.wording}>
      "Released to you on {locale.date_time(@opened.sheet.released_at)}. A released sheet is never changed."
    </Paper>
  </div>
}
