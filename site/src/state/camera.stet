// Which part of the meeting the timeline shows.
import ../timeline/viewport
import ./findings

pub live whole = viewport.around(findings.whole_span)
pub live shown = @whole

// The width of the timeline's tracks, in pixels.
pub var width = 800.0

pub fn set_width(pixels: F64) { @width = max(pixels, 1.0) }
