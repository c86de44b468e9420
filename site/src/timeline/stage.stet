// The surface that the lanes are on, which turns drags, pinches, the wheel and keys into zooming.
import page
import extra/gestures { Motion }
import ../state/camera

var pointers = gestures.Pointers.new()
var taps = gestures.Taps.new()
var was_dragged = false

pub view Stage(children: view()) {
  task measure {
    await page.watch_rect(".backdrop", box => if box is some(found) {
      camera.set_width(found.width)
    })
  }

  <div
    class="lanes"
    class.zoomed={camera.can_zoom_out}
    role="group"
    aria-label="Lanes. Plus and minus zoom, and the left and right arrows move."
    tabindex="0"
    on.pointerdown={press(event)}
    on.pointermove={move(event)}
    on.pointerup={lift(event)}
    on.pointercancel={@pointers.cancel(event)}
    on.wheel={turn_wheel(event)}
    on.keydown={press_key(event)}
  >
    children()
  </div>
}

// A button that a drag can start on. Its empty handlers keep the pointer from being taken over by
// the stage, which would lose the click. A press by the keyboard has no count of clicks.
pub view StageButton(children: view(), on.press, ...button) {
  <button
    class="plain"
    on.pointerdown={}
    on.pointermove={}
    on.click={if event.click_count == 0 or not @was_dragged { on.press() }}
    ...
  >
    children()
  </button>
}

// The tracks reach the stage's right edge, and the lanes' names take up the rest.
fn track_x(x: F64, event: PointerEvent) -> F64 { x - (event.width - camera.width) }

fn follow(motion: Motion, event: PointerEvent) {
  camera.follow(track_x(motion.x, event), motion.dx, motion.scale)
}

fn press(event: PointerEvent) {
  if event.button != 0 { return }
  @was_dragged = false
  @pointers.press(event)
}

fn move(event: PointerEvent) {
  motion = @pointers.move(event) else return
  @was_dragged = true
  follow(motion, event)
}

fn lift(event: PointerEvent) {
  if not @pointers.lift(event) { return }
  minute = camera.shown.minute_at(track_x(event.x, event) / camera.width)
  if @taps.is_double(event) { camera.zoom(3.0, minute) }
}

// An ordinary turn of the wheel is left to scroll the lanes.
fn turn_wheel(event: PointerEvent) {
  motion = gestures.wheel(event)
  if motion.scale == 1.0 and motion.dx.abs() <= motion.dy.abs() { return }
  event.prevent_default()
  follow(motion, event)
}

fn press_key(event: KeyEvent) {
  motion = gestures.key(event, camera.width, 1.0) else return
  if motion.dy != 0.0 { return }
  event.prevent_default()
  camera.follow(motion.x, motion.dx, motion.scale)
}
