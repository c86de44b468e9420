// What the lanes are built from.
import ../rules/clock { Span }
import ../state/camera

// A row of the timeline, with its name on the left.
pub view Lane(label: Str, children: view(), ...div) {
  <div class="lane" ...>
    <div class="lane-name">{label}</div>
    <div class="track">children()</div>
  </div>
}

// A box that covers a span of time, for as long as any of that is in view.
pub view Bar(span: Span, children: view(), ...div) {
  if camera.shown.place(span) is some(place) {
    <div
      class="bar"
      style.left="{place.left.round_to(3)}%"
      style.width="{place.width.round_to(3)}%"
      ...
    >
      children()
    </div>
  }
}

// A box that's fixed to one time, for as long as that's in view.
pub view Pin(minute: F64, children: view(), ...div) {
  if camera.shown.shows(minute) {
    <div class="pin" style.left="{camera.shown.percent(minute).round_to(3)}%" ...>children()</div>
  }
}
