// The planes that are for sale.
import ../../src/planes
import ./layout { Shell }
import ./plane_forms { NewPlaneDialog }

view PlanesScreen() at "/planes" in Shell {
  live listed = await Server.planes.list()
  var is_adding = false

  <header>
    <h1>"Planes"</h1>
    <button class="primary" on.click={@is_adding = true}>"Add a plane"</button>
  </header>
  <ul class="list">
    for plane in @listed {
      <li>
        <div>
          <a href="/planes/{plane.id}">{plane.terms.aircraft.registration}</a>
          <small>{plane.terms.aircraft.summary()}</small>
        </div>
      </li>
    }
  </ul>
  if @is_adding { <NewPlaneDialog on.close={@is_adding = false}/> }
}
