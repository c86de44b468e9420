// The surface that the lanes are on, which turns drags, pinches, the wheel and keys into zooming.
import page
import extra/gestures { Motion }
import ../state/camera
import ../state/cursor { Cursor }

var pointers = gestures.Pointers.new()
var taps = gestures.Taps.new()
var was_dragged = false

// The moment of the button that a pointer's event has just bubbled up through, if it has one.
var moment_passed: Size? = none

pub view Stage(children: view()) {
  task measure {
    await page.watch_rect(".backdrop", box => if box is some(found) {
      camera.set_width(found.width)
    })
  }

  <div
    class="lanes"
    class.zoomed={camera.can_zoom_out}
    role="group"
    aria-label="Lanes. Plus and minus zoom, and the left and right arrows move."
    tabindex="0"
    on.pointerdown={press(event)}
    on.pointermove={move(event)}
    on.pointerup={lift(event)}
    on.pointercancel={@pointers.cancel(event)}
    on.pointerleave={cursor.hover(none)}
    on.wheel={turn_wheel(event)}
    on.keydown={press_key(event)}
  >
    children()
  </div>
}

// A button that a drag can start on. If it stands for a moment, the cursor snaps to that. Hearing
// both the press and the move keeps the stage from taking the pointer, which would lose the click.
pub view StageButton(children: view(), on.press, moment: Size? = none, ...button) {
  fn click(event: PointerEvent) {
    is_from_keyboard = event.click_count == 0
    if @was_dragged and not is_from_keyboard { return }
    if moment is some(own) { cursor.go_to(own) }
    on.press()
  }

  <button
    class="plain"
    on.pointerdown={}
    on.pointermove={@moment_passed = moment}
    on.click={click(event)}
    ...
  >
    children()
  </button>
}

// The tracks reach the stage's right edge, and the lanes' names take up the rest.
fn track_x(x: F64, event: PointerEvent) -> F64 { x - (event.width - camera.width) }

fn follow(motion: Motion, event: PointerEvent) {
  camera.follow(track_x(motion.x, event), motion.dx, motion.scale)
}

fn press(event: PointerEvent) {
  if event.button != 0 { return }
  @was_dragged = false
  @pointers.press(event)
}

fn move(event: PointerEvent) {
  if @pointers.move(event) is some(motion) {
    @was_dragged = true
    follow(motion, event)
  }

  if @moment_passed.take() is some(moment) {
    cursor.hover(cursor.at_moment(moment))
  } else {
    cursor.hover(if event.touch { none } else { cursor_under(event) })
  }
}

fn lift(event: PointerEvent) {
  if not @pointers.lift(event) { return }
  tapped = cursor_under(event) else return
  cursor.pin(tapped)
  if @taps.is_double(event) { camera.zoom(3.0, tapped.minute) }
}

fn cursor_under(event: PointerEvent) -> Cursor? {
  x = track_x(event.x, event)
  if x < 0.0 { none } else { cursor.at_minute(camera.shown.minute_at(x / camera.width)) }
}

// An ordinary turn of the wheel is left to scroll the lanes.
fn turn_wheel(event: PointerEvent) {
  motion = gestures.wheel(event)
  if motion.scale == 1.0 and motion.dx.abs() <= motion.dy.abs() { return }
  event.prevent_default()
  follow(motion, event)
}

fn press_key(event: KeyEvent) {
  motion = gestures.key(event, camera.width, 1.0) else return
  if motion.dy != 0.0 { return }
  event.prevent_default()
  camera.follow(motion.x, motion.dx, motion.scale)
}
