// The score, the stars that it earns or else the sofa's size, and the corridor's two records.
import icons { Icon }
import ../rules/block { square_meters }
import ../rules/extent { extent_of }
import ../rules/goals { goals, next_goal, percent_toward }
import ../rules/progress { Attempt }
import ../rules/sofa
import ../state/editing
import ../state/workshop
import ./sharing { ShareButton }
import ./words

pub view Scoreboard() {
  score = workshop.sofa.score

  <div class="scoreboard">
    <div class="figures" class.roomy={workshop.level is :hallway}>
      <strong class="score" aria-live="polite">{words.cells(score)}</strong>
      <span class="area">"{square_meters(score).to_fixed(3)} m²"</span>
      <small class="muted waste">
        trimmed = workshop.sofa.trimmed_count()
        if trimmed > 0 { "{trimmed.with_commas()} trimmed, " }
        "{workshop.sofa.shaved_count().with_commas()} shaved off"
        offcuts = workshop.sofa.offcut_count()
        if offcuts > 0 { ", {offcuts.with_commas()} broken off" }
      </small>
    </div>
    if workshop.level is :hallway { <SofaSize/> } else { <Goals score={score}/> }
    <Records/>
  </div>
}

view Records() {
  <div class="records">
    <div class="row best">
      <span>"Your best: {words.cells(workshop.best_score)}"</span>
      <BringBack record={workshop.best}/>
      <ShareButton/>
    </div>
    if workshop.link_best is some(record) {
      <LinkBest record={record}/>
    } else if workshop.is_from_link {
      // This holds the record's place, so that the first change doesn't move the controls below.
      <div class="row best">
        <small class="muted">"Changes to this route get their own record."</small>
      </div>
    }
  </div>
}

view LinkBest(record: Attempt) {
  live cells = sofa.score(record.plan)

  <div class="row best">
    <span>"Best from a link: {words.cells(@cells)}"</span>
    <BringBack record={record} aria-label="Bring it back: the best from a link"/>
  </div>
}

view BringBack(record: Attempt, ...button) {
  <button
    class="ghost small"
    disabled={workshop.is_on_show(record)}
    on.click={editing.go_back_to(record)}
    ...
  >
    "Bring it back"
  </button>
}

view SofaSize() {
  live extent = extent_of(workshop.sofa.cells())

  <p class="extent">
    if @extent is some(it) {
      <strong>"{it.length} × {it.depth} cm"</strong>
      <small class="muted">" length by depth"</small>
    }
  </p>
}

view Goals(score: Int) {
  <ol class="goals" aria-label="Stars">
    for star, goal in goals(workshop.corridor) key star {
      <li class.earned={score >= goal}>
        <span class="bar">
          <span style.width="{percent_toward(workshop.corridor, star, score)}%"></span>
        </span>
        <Icon class="star" name={icons.star}/>
        {goal.with_commas()}
      </li>
    }
  </ol>
  <small class="muted next">
    match next_goal(workshop.corridor, score) {
      some(goal) => "{words.cells(goal - score)} to the next star."
      none => "Three stars! The movers would like to sit down."
    }
  </small>
}
