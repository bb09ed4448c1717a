// The score, the stars that it earns or else the sofa's size, and the corridor's two records.
import icons { Icon }
import ../rules/block { cell_count, square_meters }
import ../rules/extent { extent_of }
import ../rules/goals { goals, next_goal, percent_toward }
import ../rules/level_state { Attempt }
import ../rules/sofa
import ../state/bests
import ../state/editing
import ../state/workshop
import ./sharing { ShareButton }
import ./words

pub view Scoreboard() {
  score = workshop.sofa.score

  <div class="scoreboard">
    <div class="figures" class.hallway={workshop.level is :hallway}>
      <strong class="score steady" aria-live="polite">
        <span>{words.cells(score)}</span>
        <span data-longest={words.cells(cell_count)}></span>
      </strong>
      <span class="area">"{square_meters(score).to_fixed(3)} m²"</span>
      <Waste/>
    </div>
    if workshop.level is :hallway { <SofaSize/> } else { <Goals score={score}/> }
    <Records/>
  </div>
}

fn waste(trimmed: Int, shaved: Int, offcuts: Int) -> Text {
  var text = "{shaved.with_commas()} shaved off"
  if trimmed > 0 { text = "{trimmed.with_commas()} trimmed, {text}" }
  if offcuts > 0 { text.add(", {offcuts.with_commas()} broken off") }
  text
}

view Waste() {
  carved = workshop.sofa
  most_trimmed = if workshop.level is :hallway { cell_count } else { 0 }

  <small class="muted waste steady">
    <span>{waste(carved.trimmed_count(), carved.shaved_count(), carved.offcut_count())}</span>
    <span data-longest={waste(most_trimmed, cell_count, cell_count)}></span>
  </small>
}

fn your_best(cells: Int) -> Text { "Your best: {words.cells(cells)}" }

view Records() {
  <div class="records">
    <div class="row best">
      <span class="steady">
        <span>{your_best(bests.own_score)}</span>
        <span data-longest={your_best(cell_count)}></span>
      </span>
      <BringBack record={bests.own}/>
      <ShareButton/>
    </div>
    if bests.from_link is some(record) {
      <LinkBest record={record}/>
    } else if workshop.is_from_link {
      // This holds the record's place, so that the first change doesn't move the controls below.
      <div class="row best">
        <small class="muted">"Changes to this route get their own record."</small>
      </div>
    }
  </div>
}

view LinkBest(record: Attempt) {
  live cells = sofa.score(record.plan)

  <div class="row best">
    <span>"Best from a link: {words.cells(@cells)}"</span>
    <BringBack record={record} aria-label="Bring it back: the best from a link"/>
  </div>
}

view BringBack(record: Attempt, ...button) {
  <button
    class="ghost small"
    disabled={workshop.is_on_show(record)}
    on.click={editing.return_to(record)}
    ...
  >
    "Bring it back"
  </button>
}

view SofaSize() {
  live extent = extent_of(workshop.sofa.cells())

  <p class="extent">
    if @extent is some(it) {
      <strong>"{it.length} × {it.depth} cm"</strong>
      <small class="muted">" length by depth"</small>
    }
  </p>
}

const three_stars = "Three stars! The movers would like to sit down."

view Goals(score: Int) {
  <ol class="goals" aria-label="Stars">
    for star, goal in goals(workshop.corridor) key star {
      <li class.earned={score >= goal}>
        <span class="bar">
          <span style.width="{percent_toward(workshop.corridor, star, score)}%"></span>
        </span>
        <Icon class="star" name={icons.star}/>
        {goal.with_commas()}
      </li>
    }
  </ol>
  <small class="muted next steady">
    <span>
      match next_goal(workshop.corridor, score) {
        some(goal) => "{words.cells(goal - score)} to the next star."
        none => "{three_stars}"
      }
    </span>
    <span data-longest={three_stars}></span>
  </small>
}
