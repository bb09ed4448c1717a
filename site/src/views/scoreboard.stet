// The score, the stars that it earns, and the player's best.
import icons { Icon }
import ../rules/block { square_meters }
import ../rules/goals { goals, next_goal, percent_toward }
import ../state/editing
import ../state/workshop
import ./sharing { ShareButton }
import ./words

pub view Scoreboard() {
  score = workshop.sofa.score

  <div class="scoreboard">
    <div class="figures">
      <strong class="score" aria-live="polite">{words.cells(score)}</strong>
      <span class="area">"{square_meters(score).to_fixed(3)} m²"</span>
      <small class="muted waste">
        "{workshop.losses.sum().with_commas()} shaved off"
        offcuts = workshop.sofa.offcut_count()
        if offcuts > 0 { ", {offcuts.with_commas()} broken off" }
      </small>
    </div>
    <Goals score={score}/>
    <div class="row best">
      <span>"Your best: {words.cells(workshop.best_score)}"</span>
      <button
        class="ghost small"
        disabled={workshop.plan == workshop.best_plan}
        on.click={editing.restore_best()}
      >
        "Bring it back"
      </button>
      <ShareButton/>
    </div>
  </div>
}

view Goals(score: Int) {
  <ol class="goals" aria-label="Stars">
    for star, goal in goals(workshop.corridor) key star {
      <li class.earned={score >= goal}>
        <span class="bar">
          <span style.width="{percent_toward(workshop.corridor, star, score)}%"></span>
        </span>
        <Icon class="star" name={icons.star}/>
        {goal.with_commas()}
      </li>
    }
  </ol>
  <small class="muted next">
    match next_goal(workshop.corridor, score) {
      some(goal) => "{words.cells(goal - score)} to the next star."
      none => "Three stars! The movers would like to sit down."
    }
  </small>
}
