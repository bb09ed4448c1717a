// The movers' notes: what cost the most, and what to try next.
import icons { Icon }
import ../rules/nudge { Nudge }
import ../state/advice
import ../state/workshop
import ./words

pub view Notes() {
  <section class="panel notes" aria-label="The movers' notes">
    <span class="sign costliest"><Icon name={icons.scissors}/></span>
    <Costliest/>
    <button on.click={advice.show_costliest()}>"Show me"</button>

    <span class="sign"><Icon name={icons.lightbulb}/></span>
    <p id="nudge" role="status">
      if advice.offer is some(offer) { <Offer offer={offer}/> } else { <NoOffer/> }
    </p>
    // This isn't `disabled`, so that it keeps the focus from one nudge to the next.
    <button class="primary" aria-disabled={advice.offer is none} on.click={advice.take_offer()}>
      "Nudge it"
    </button>
  </section>
}

view Costliest() {
  loss = workshop.losses[workshop.costliest]
  broken = workshop.bill.broken_away(workshop.costliest)

  <p id="costliest">
    <strong>"The costliest moment takes {words.cells(loss)}"</strong>
    if broken > 0 {
      <small class="parts">
        "{(loss - broken).with_commas()} shaved off, {broken.with_commas()} broken away"
      </small>
    }
    <small>"The block is {words.whereabouts(workshop.trip, workshop.costliest)}."</small>
  </p>
}

view Offer(offer: Nudge) {
  <strong>"A nudge to pose {offer.index + 1} gains {words.cells(offer.gain)}"</strong>
  <small>{words.instruction(offer.shift)}</small>
}

view NoOffer() {
  if advice.is_searching {
    <strong class="muted">"Trying nudges…"</strong>
    <small>"Each one gets a fresh block."</small>
  } else {
    <strong>"No nudge that we tried helps"</strong>
    <small>"Try a bolder move, or more than one."</small>
  }
}
