// The score, and where the rest of the block went.
import ../rules/block { square_meters }
import ../state/editing
import ../state/workshop
import ./sharing { ShareButton }
import ./words

pub view Scoreboard() {
  score = workshop.sofa.score

  <div class="scoreboard">
    <div class="figures">
      <strong class="score" aria-live="polite">{words.cells(score)}</strong>
      <span class="area">"{square_meters(score).to_fixed(3)} m²"</span>
      <small class="muted waste">
        "{workshop.losses.sum().with_commas()} shaved off"
        offcuts = workshop.sofa.offcut_count()
        if offcuts > 0 { ", {offcuts.with_commas()} broken off" }
      </small>
    </div>
    <div class="row best">
      <span>"Your best: {words.cells(workshop.best_score)}"</span>
      <button
        class="ghost small"
        disabled={workshop.best_score <= score}
        on.click={editing.restore_best()}
      >
        "Bring it back"
      </button>
      <ShareButton/>
    </div>
  </div>
}
