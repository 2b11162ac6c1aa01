// One plane, as the deal team sees it.
import ../../src/entries
import ../../src/planes
import ./entrants { Entrants }
import ./layout { BackLink, Shell }
import ./plane_forms { EditPlaneDialog }

view PlaneScreen(id: Text) at "/planes/{id}" in Shell {
  live plane = await Server.planes.one(id)
  live entrants = await Server.entries.of_plane(id)
  live aircraft = @plane.terms.aircraft
  var is_editing = false

  <title>{@aircraft.registration}</title>
  <BackLink href="/" label="All planes"/>
  <header>
    <hgroup><h1>{@aircraft.registration}</h1><p>{@aircraft.summary()}</p></hgroup>
    <button class="ghost" on.click={@is_editing = true}>"Edit"</button>
  </header>
  <Entrants plane_id={id} entrants={@entrants}/>
  if @is_editing {
    <EditPlaneDialog plane={@plane} on.close={@is_editing = false}/>
  }
}
