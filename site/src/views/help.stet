// The rules of the game, its history and its keys.
import icons { Icon }
import widgets/dialog
import widgets/shortcuts
import ../state/commands

pub view Help() {
  var is_open = false

  <button class="ghost" on.click={@is_open = true}><Icon name={icons.info}/> "Help"</button>
  if @is_open {
    <dialog.Dialog class="help" aria-label="How to play" on.close={@is_open = false}>
      <div class="row">
        <h2>"How to play"</h2>
        <button class="end" on.click={@is_open = false}>"Close"</button>
      </div>
      <p>
        "The block glides from the start, through your poses, to the finish. It's made of 8,500 cells, "
        "each 2 cm square, and it loses every cell that meets a wall on the way. "
        "Your score is the number of cells in the largest piece that gets all the way through. "
        "In The Squeeze the block lines up with the narrow hall and then slides right into it, "
        "which shaves off any arm that's hooked over the corner."
      </p>
      <p>
        "Drag a pose to slide it, or a white knob to turn it. Drag along the chart to see any moment, "
        "and add a pose there if you like. The movers only suggest a nudge after they've carved it "
        "and counted more cells, but they don't think big."
      </p>
      <h3>"Your Hallway"</h3>
      <p>
        "Build your own corner, with a door between its two halls. Type or step each width, or drag "
        "an inner wall or the door's edge. A width is an even number from 60 to 150 cm, and the door "
        "is never wider than the last hall. Rows of foam that don't fit the first hall are trimmed "
        "before the trip, so they aren't in the chart. In place of stars, you get the sofa's length "
        "and depth."
      </p>
      <p>
        "Changing a width keeps your poses, and each set of widths has its own records. "
        "“Recent hallways” lists the last six in which you worked on a pose or tried a route, as "
        "first hall / door / last hall, and brings back your best in the one that you choose."
      </p>
      <h3>"The same route, round another corner"</h3>
      <p>
        "The Corner, The Squeeze and Your Hallway turn the same bend. In any of them, “Try it in…” "
        "opens one of the others with the poses that you're looking at. Undo there brings back the "
        "route that they replaced, and the corridor that you came from is left as it was. A route "
        "from a link stays from a link."
      </p>
      <h3>"How big can it be?"</h3>
      <p>
        "Leo Moser asked that of The Corner in 1966. A square gets round with 1 m², and a half disk with "
        "1.571. In 1992 Joseph Gerver found a shape like a telephone receiver, with 2.2195. "
        "Yours will be a little smaller, since a wall takes the whole of any cell that it grazes."
      </p>
      <h3>"Keys"</h3>
      <shortcuts.Sheet class="keys" commands={commands.all}/>
    </dialog.Dialog>
  }
}
