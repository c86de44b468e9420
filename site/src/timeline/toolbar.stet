// The zoom buttons, and a strip of the whole meeting that shows which part is in view.
import icons { Icon }
import ../panels/buttons { IconButton }
import ../rules/clock { time_text }
import ../state/camera
import ../state/cursor
import ../state/findings
import ./keys
import ./viewport { whole_minute }

pub view Toolbar() {
  from = max(whole_minute(camera.shown.from + 0.5), findings.whole_span.from)
  to = min(whole_minute(camera.shown.to() + 0.5), findings.whole_span.to)

  <div class="toolbar">
    <span class="in-view">"{time_text(from)} to {time_text(to)}"</span>
    <Overview/>
    <div class="zoom-buttons">
      <IconButton
        label="Zoom out"
        disabled={not camera.can_zoom_out}
        on.click={camera.zoom(0.5, cursor.focus)}
      >
        <Icon name={icons.minus}/>
      </IconButton>
      <IconButton
        label="Zoom in"
        disabled={not camera.can_zoom_in}
        on.click={camera.zoom(2.0, cursor.focus)}
      >
        <Icon name={icons.plus}/>
      </IconButton>
      <button class="ghost small" disabled={not camera.can_zoom_out} on.click={camera.show_whole()}>
        "Show all"
      </button>
      <IconButton label="Help" on.click={keys.open_help()}>
        <Icon name={icons.circle_question_mark}/>
      </IconButton>
    </div>
  </div>
}

view Overview() {
  var is_held = false

  fn go_to(event: PointerEvent) {
    camera.center_on(camera.whole.minute_at(event.x / max(event.width, 1.0)))
  }

  <div
    class="overview"
    aria-hidden="true"
    on.pointerdown={
      @is_held = event.button == 0
      if @is_held { go_to(event) }
    }
    on.pointermove={if @is_held { go_to(event) }}
    on.pointerup={@is_held = false}
    on.pointercancel={@is_held = false}
  >
    <OverviewItems/>
    <div
      class="overview-window"
      style.left="{camera.whole.percent(camera.shown.from).round_to(3)}%"
      style.width="{(camera.shown.length / camera.whole.length * 100.0).round_to(3)}%"
    ></div>
  </div>
}

view OverviewItems() {
  for item in findings.items {
    for index, sitting in item.sittings key index {
      place = camera.whole.place(sitting) else continue
      <div
        class="overview-item tone-{findings.tone_of(item.id)}"
        style.left="{place.left.round_to(3)}%"
        style.width="{place.width.round_to(3)}%"
      ></div>
    }
  }
}
