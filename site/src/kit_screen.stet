// The first screen, which has the kit.
import ../../src/kit
import ./layout { Shell }

view KitScreen() at "/" in Shell {
  live pieces = await Server.kit.overview()

  <h1>"The kit"</h1>
  <ul class="list">
    for piece in @pieces { <li>{piece.details.name}</li> }
  </ul>
}
