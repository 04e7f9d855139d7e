// The map in words, for a screen reader. The reader has its own keys for moving about a table, so
// this takes none of the game's, and has no tab stop.
import ./land { Land }
import ./stick { Square, map_size }
import ./words

pub view Survey(land: Land) {
  <div class="sr-only">
    <table aria-label="The map’s ground">
      <thead>
        <tr>
          <th scope="col">"Row"</th>
          for x in 0..map_size { <th scope="col">{stick.column_name(x)}</th> }
        </tr>
      </thead>
      <tbody>
        for y in 0..map_size {
          <tr>
            <th scope="row">{y + 1}</th>
            for x in 0..map_size {
              square = Square { x, y }
              <td>"{square.name()}, {words.ground_name(land.at(square))}"</td>
            }
          </tr>
        }
      </tbody>
    </table>
  </div>
}
