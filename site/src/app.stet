// A puzzle in which the walls of a corridor carve a sofa out of a block of foam.
import site
import widgets/tabs
import widgets/toasts
import ./drawing/floor_plan { drawn_height, drawn_width }
import ./rules/corridor { Level }
import ./state/bests
import ./state/commands
import ./state/editing
import ./state/workshop
import ./upholstery/portrait
import ./views/hallway_editor { HallwayEditor }
import ./views/help { Help }
import ./views/notes { Notes }
import ./views/pose_editor { PoseEditor }
import ./views/scoreboard { Scoreboard }
import ./views/sharing
import ./views/showroom { Showroom }
import ./views/stage { Stage }
import ./views/timeline { Timeline }

const config = site.Config { wasm: ["site/src/rules/sofa", "site/src/upholstery/portrait"] }

view Page() {
  task open_link { sharing.open_incoming_link() }

  <main on.keydown={commands.press(event)}>
    <header>
      <hgroup>
        <h1>"The Biggest Possible Sofa"</h1>
        <p>"Steer the foam round the bend. The walls shave off whatever they touch."</p>
      </hgroup>
      <tabs.Tabs
        id="corridors"
        class="corridors"
        aria-label="Corridors"
        items={Level.all}
        selected={workshop.level}
        on.select={editing.enter(value)}
      >
        view label(level) { <LevelLabel level={level}/> }
      </tabs.Tabs>
      <Help/>
    </header>
    <tabs.Panel
      id="corridors"
      class="workshop"
      class.hallway={workshop.level is :hallway}
      style.--plan-shape={F64(drawn_width) / F64(drawn_height(workshop.level))}
      style.--portrait-shape={F64(portrait.width) / F64(portrait.height)}
    >
      <div class="column"><Stage/><Timeline/></div>
      <div class="column">
        // This comes first, so that nothing above it can move a button that's being clicked.
        if workshop.corridor is :hallway(widths) { <HallwayEditor widths={widths}/> }
        <section class="panel result" aria-label="Your sofa"><Showroom/><Scoreboard/></section>
        <Notes/>
        <PoseEditor/>
      </div>
    </tabs.Panel>
    <toasts.ToastList class="notices"/>
  </main>
}

view LevelLabel(level: Level) {
  <span class="corridor">
    {level.title}
    if bests.stars_in(level) is some(stars) {
      <small aria-hidden="true">"{"★".repeat(stars)}{"☆".repeat(3 - stars)}"</small>
    }
  </span>
}
