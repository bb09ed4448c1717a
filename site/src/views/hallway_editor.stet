// Your Hallway's widths in numbers.
import ../rules/widths { Opening, Widths }
import ../state/workshop
import ./stepper { Stepper }

pub view HallwayEditor(widths: Widths) {
  <section class="panel widths">
    <div class="row"><h2>"Widths"</h2></div>
    <div class="fields">
      for opening in Opening.all {
        <Stepper
          kind={:width}
          label={opening.title}
          unit="cm"
          number={widths.at(opening)}
          on.set={workshop.resize(widths.setting(opening, value))}
        />
      }
    </div>
  </section>
}
