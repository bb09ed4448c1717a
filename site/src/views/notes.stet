// The movers' notes: what cost the most, and what to try next.
import icons { Icon }
import ../rules/block { cell_count }
import ../rules/nudge { Nudge }
import ../rules/route { max_poses }
import ../state/advice
import ../state/workshop
import ./words

pub view Notes() {
  <section class="panel notes" aria-label="The movers' notes">
    <span class="sign costliest"><Icon name={icons.scissors}/></span>
    <Costliest/>
    <button on.click={advice.show_costliest()}>"Show me"</button>

    <span class="sign"><Icon name={icons.lightbulb}/></span>
    <Advice/>
    // This isn't `disabled`, so that it keeps the focus from one nudge to the next.
    <button class="primary" aria-disabled={advice.offer is none} on.click={advice.take_offer()}>
      "Nudge it"
    </button>
  </section>
}

fn loss_title(loss: Int) -> Text { "The costliest moment takes {words.cells(loss)}" }

fn loss_parts(shaved: Int, broken: Int) -> Text {
  "{shaved.with_commas()} shaved off, {broken.with_commas()} broken away"
}

fn loss_place(whereabouts: Str) -> Text { "The block is {whereabouts}." }

view Costliest() {
  loss = workshop.losses[workshop.costliest]
  broken = workshop.bill.broken_away(workshop.costliest)

  <div class="steady">
    <p id="costliest">
      <strong>{loss_title(loss)}</strong>
      if broken > 0 { <small>{loss_parts(loss - broken, broken)}</small> }
      <small>{loss_place(words.whereabouts(workshop.trip, workshop.costliest))}</small>
    </p>
    <p aria-hidden="true">
      <strong data-longest={loss_title(cell_count)}></strong>
      <small data-longest={loss_parts(cell_count, cell_count)}></small>
      <small data-longest={loss_place(words.longest_whereabouts(workshop.trip))}></small>
    </p>
  </div>
}

fn offer_title(pose: Int, gain: Int) -> Text { "A nudge to pose {pose} gains {words.cells(gain)}" }

view Advice() {
  <div class="steady">
    <p id="nudge" role="status">
      if advice.offer is some(offer) { <Offer offer={offer}/> } else { <NoOffer/> }
    </p>
    <p aria-hidden="true">
      <strong data-longest={offer_title(max_poses, cell_count)}></strong>
      <small data-longest={words.longest_instruction}></small>
    </p>
  </div>
}

view Offer(offer: Nudge) {
  <strong>{offer_title(offer.index + 1, offer.gain)}</strong>
  <small>{words.instruction(offer.shift)}</small>
}

view NoOffer() {
  if advice.is_searching {
    <strong class="muted">"Trying nudges…"</strong>
    <small>"Each one gets a fresh block."</small>
  } else {
    <strong>"No nudge that we tried helps"</strong>
    <small>"Try a bolder move, or more than one."</small>
  }
}
