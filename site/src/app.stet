// The page: a lamp, with a toolbox on one side and its family tree on the other.
import browser
import shading { vec2 }
import widgets/dialog
import widgets/shortcuts { Command }
import widgets/toasts
import widgets/tooltips
import ./drawing/stage
import ./hand { Gesture }
import ./shelf_dialogs
import ./rules/census
import ./rules/family { Family }
import ./rules/grid { Point, point }
import ./rules/outline { keep_in_bounds }
import ./rules/tank { Tank }
import ./screen
import ./session
import ./shelf
import ./toolbox { Toolbox }
import ./workshop { Input }

// In the whole page, only a census gives wax to another blob, or records a merger or a split.
claim never uses Tank.rename except [census.update]
claim never uses Family.record_merger except [census.update]
claim never uses Family.record_split except [census.update]

// A kept lamp is removed only after a person has said yes.
claim before shelf.remove(_) { dialog.confirm returned true }

const commands = [
  Command { id: Input.undo, label: "Undo", keys: "mod+z" },
  Command { id: Input.redo, label: "Redo", keys: "mod+shift+z" },
]

view Page() {
  var listener = shortcuts.Listener()

  <main
    class="workshop dark"
    on.keydown={if @listener.press(event, commands) is some(input) { session.send(input) }}
  >
    <LampCanvas/>
    <Toolbox/>
    <FamilyTree/>
    if screen.has_gpu == false {
      <p class="hint" role="alert">"This page needs a browser with WebGPU."</p>
    } else {
      <p class="hint">{session.readout.caption}</p>
    }
    <shelf_dialogs.Dialogs/>
    <dialog.ConfirmDialog/>
    <toasts.ToastList/>
    <tooltips.Tooltips/>
  </main>
}

// The keys work a pointer of their own, which has this id.
const keyboard = -2
const cells_per_key = 3.0

view LampCanvas() {
  // hand.stet says how a press is followed from here on, and all that cuts one short.
  var pressed_pointer: Int? = none
  var keys_at = point(F64(grid.width), F64(grid.height)) / 2.0

  // While one finger is down the others are ignored, so that a resting palm can't spoil a stroke.
  fn send(pointer: Int, gesture: Gesture) {
    if @pressed_pointer is some(id) and id != pointer { return }
    if gesture is :press(_) { @pressed_pointer = pointer }
    if gesture is :release | :lose { @pressed_pointer = none }
    session.send(:gesture(gesture))
  }

  // The page may never hear a release, as when that's made in another window.
  fn move_pointer(event: PointerEvent) {
    if @pressed_pointer == event.id and has_no_button_down(event) { send(event.id, :lose) }
    send(event.id, :move(point_of(event)))
  }

  task let_go_when_hidden {
    run while session.is_hidden

    if @pressed_pointer is some(id) { send(id, :lose) }
  }

  fn press_key(event: KeyEvent) {
    if event.ctrl or event.alt or event.meta { return }

    if direction_of(event.key) is some(direction) {
      event.prevent_default()
      @keys_at = keep_in_bounds(@keys_at + direction * cells_per_key)
      send(keyboard, :move(@keys_at))
    } else if event.key == " " {
      event.prevent_default()
      if not event.repeat { send(keyboard, :press(@keys_at)) }
    }
  }

  <canvas
    id="lamp"
    role="application"
    tabindex="0"
    aria-label="A glass lamp, in which colored wax rises and sinks"
    aria-describedby="keys"
    on.mount={screen.show_lamp_on(element)}
    on.pointerdown={if event.button == 0 { send(event.id, :press(point_of(event))) }}
    on.pointermove={move_pointer(event)}
    on.pointerup={send(event.id, :release)}
    on.pointerleave={send(event.id, :lose)}
    on.pointercancel={send(event.id, :lose)}
    on.keydown={press_key(event)}
    on.keyup={if event.key == " " { send(keyboard, :release) }}
    on.blur={send(keyboard, :lose)}
  ></canvas>
  <p id="keys">"Move with the arrow keys, and hold Space to press."</p>
}

fn direction_of(key: Str) -> Point? {
  match key {
    "ArrowLeft" => point(-1.0, 0.0)
    "ArrowRight" => point(1.0, 0.0)
    "ArrowUp" => point(0.0, -1.0)
    "ArrowDown" => point(0.0, 1.0)
    else => none
  }
}

fn has_no_button_down(event: PointerEvent) -> Bool {
  browser.event_of(event.handle)?.as<MouseEvent>()?.buttons == 0
}

// Where the pointer is on the lamp's grid.
fn point_of(event: PointerEvent) -> Point {
  size = vec2(F32(max(event.width, 1.0)), F32(max(event.height, 1.0)))
  seen = stage.camera(size)
  (seen.top_left + seen.size * vec2(F32(event.x), F32(event.y)) / size).to_f64()
}

view FamilyTree() {
  live back = session.chosen.seconds_back

  <aside class="family">
    <header>
      <h2>"Family tree"</h2>
      <ul class="tally">
        <li>{session.readout.blobs.with_noun("blob", "blobs")}</li>
        <li class="splits">{session.readout.splits.with_noun("split", "splits")}</li>
        <li class="mergers">{session.readout.mergers.with_noun("merger", "mergers")}</li>
      </ul>
      <div class="dial">
        "Look back"
        <input
          type="range"
          aria-label="Look back"
          min="0"
          max={session.readout.remembered_seconds}
          value={@back}
          on.input={session.pick(:look_back(value))}
        />
        <output>"{@back / 60}:{(@back % 60).zero_pad(2)}"</output>
      </div>
    </header>
    <canvas
      id="ribbon"
      role="img"
      aria-label="A strand for each blob, with the present at the top"
      on.mount={screen.show_ribbon_on(element)}
    ></canvas>
    <p class="legend" class.faded={session.readout.remembered_seconds >= 15}>
      "Each blob spins a strand. It forks when the blob splits, and is tied to another when two merge."
    </p>
  </aside>
}
