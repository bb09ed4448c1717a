// A field for one of the plan's numbers, between buttons that step it. In the field, the keys for
// Undo and Redo run the page's own, in place of the browser's.
import icons { Icon }
import ../rules/widths { width_step }
import ../state/commands
import ../state/history

pub table Kind | step: Int  | step_name: Str {
  pose         | 1          | "one"
  width        | width_step | "two"
}

fn Kind.read(self, text: Str) -> Int? {
  number = try text.trim().to_float()
  match self {
    :pose => number.round().to_int()
    :width => number.floor().to_int_clamped()
  }
}

pub view UndoableStepper(kind: Kind, label: Str, unit: Str, number: Int, on.set: Int, ...input) {
  // What's being typed. Once that's entered, the field shows the plan's own number again.
  var typed: Text? = none

  fn enter(text: Str) {
    @typed = none
    if kind.read(text) is some(entered) { on.set(entered) }
  }

  // Typing that hasn't been entered is undone first, and gives way to a step that's redone.
  fn press(key: KeyEvent) {
    order = commands.take_undo_or_redo(key) else return
    if order is :redo and not history.can_redo { return }
    if order is :redo or @typed is none { commands.obey(order) }
    @typed = none
  }

  <div class="stepper">
    <small class="muted">"{label} ({unit})"</small>
    <button
      class="icon"
      aria-label="{label}: {kind.step_name} less"
      on.click={on.set(number - kind.step)}
    >
      <Icon name={icons.minus}/>
    </button>
    <input
      aria-label={label}
      autocomplete="off"
      value={@typed else "{number}"}
      on.input={@typed = value}
      on.change={enter(value)}
      // Typing the same number again is no change, but Enter still enters it.
      on.keydown.enter={if @typed == "{number}" { @typed = none }}
      on.keydown={press(event)}
      // The browser can also undo and redo from its menus, and would reach back to typing that has
      // been entered, even in another field. So it only may while there's typing here.
      on.beforeinput={
        if @typed is none and event.input_type.starts_with("history") { event.prevent_default() }
      }
      on.blur={@typed = none}
      ...
    />
    <button
      class="icon"
      aria-label="{label}: {kind.step_name} more"
      on.click={on.set(number + kind.step)}
    >
      <Icon name={icons.plus}/>
    </button>
  </div>
}
