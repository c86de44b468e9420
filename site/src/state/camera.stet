// Which part of the meeting the timeline shows.
import ../rules/clock { Span }
import ../timeline/viewport { Viewport }
import ./findings

const glide_ms = 260.0

// This is none while the whole meeting shows, so that the view grows as notes are added.
var chosen: Viewport? = none

pub live whole = viewport.around(findings.whole_span)
pub live shown = (@chosen else @whole).within(@whole)
pub live can_zoom_in = @shown.length > viewport.fewest_minutes
pub live can_zoom_out = @shown.length < @whole.length

// The width of the timeline's tracks, in pixels.
pub var width = 800.0

// Where a glide will end. A second press of a button goes on from there, and not from halfway.
var destination: Viewport? = none

pub fn set_width(pixels: F64) { @width = max(pixels, 1.0) }

// Follows a gesture, which has moved `dx` pixels to `x` along the tracks and spread by `scale`.
pub fn follow(x: F64, dx: F64, scale: F64) {
  jump_to(@shown.moved((x - dx) / @width, x / @width, scale, @whole))
}

// Zooms about a time if that's in view, and otherwise about the middle.
pub fn zoom(scale: F64, about: F64) {
  start = @destination else @shown
  anchor = if start.shows(about) { start.percent(about) / 100.0 } else { 0.5 }
  glide_to(start.moved(anchor, anchor, scale, @whole))
}

pub fn show_span(span: Span) { glide_to(viewport.around(span)) }

pub fn show_whole() { glide_to(@whole) }

pub fn show_around(minute: F64, length: F64) { glide_to(viewport.centered(minute, length)) }

pub fn bring_into_view(minute: F64) {
  heading_for = @destination else @shown
  if not heading_for.shows(minute) { show_around(minute, heading_for.length) }
}

pub fn center_on(minute: F64) { jump_to(viewport.centered(minute, @shown.length)) }

pub fn reset() { jump_to(@whole) }

fn jump_to(target: Viewport) {
  glide_to.stop()
  @destination = none
  @chosen = if target.length < @whole.length { target } else { none }
}

action glide_to(wanted: Viewport) {
  restart if running

  (start, target) = (@shown, wanted.within(@whole))
  @destination = target
  if not Window.matches_media("(prefers-reduced-motion: reduce)") {
    began = await Window.next_frame()
    loop {
      progress = (await Window.next_frame() - began) / glide_ms
      if progress >= 1.0 { break }
      @chosen = start.toward(target, progress * (2.0 - progress))
    }
  }

  jump_to(target)
}
