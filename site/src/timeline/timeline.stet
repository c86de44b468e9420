// The timeline: lanes that share one axis of time.
import icons { Icon }
import ../rules/clock { time_text }
import ../state/camera
import ../state/cursor
import ../state/findings
import ../state/selection
import ./agenda_lane { AgendaLane }
import ./motion_lanes { MotionLane, VoteLane }
import ./notes_lane { NotesLane }
import ./parts { Bar, Lane, Pin }
import ./people_lanes { PeopleLanes }
import ./quorum_lane { QuorumLane }
import ./stage { Stage }
import ./toolbar { Toolbar }
import ./viewport { whole_minute }

const least_tick_pixels = 64.0

live ticks = camera.shown.ticks(camera.shown.step(least_tick_pixels, camera.width))

pub view Timeline() {
  <section class="timeline" aria-label="Timeline">
    <Toolbar/>
    <div class="scroller">
      <Stage>
        <Backdrop/>
        <Axis/>
        <AgendaLane/>
        <MotionLane/>
        <VoteLane/>
        <QuorumLane/>
        <PeopleLanes/>
        <NotesLane/>
        <CursorLine/>
      </Stage>
    </div>
    <Legend/>
  </section>
}

view Axis() {
  <Lane label="" class="axis">
    for tick in @ticks {
      if has_room(F64(tick)) { <Pin minute={F64(tick)}>{time_text(tick)}</Pin> }
    }
    if cursor.shown is some(shown) and camera.shown.shows(shown.minute) {
      <span class="cursor-time" style.left="{camera.shown.percent(shown.minute).round_to(3)}%">
        {time_text(whole_minute(shown.minute))}
      </span>
    }
  </Lane>
}

// Half a time reads as another time, so a label gives way to the right edge and to the cursor's.
fn has_room(tick: F64) -> Bool {
  pixels_a_minute = camera.width / camera.shown.length
  is_at_cursor =
    cursor.shown is some(shown) and (shown.minute - tick).abs() * pixels_a_minute < 40.0
  not is_at_cursor and (camera.shown.to() - tick) * pixels_a_minute > 16.0
}

view CursorLine() {
  <div class="cursor-layer">
    if cursor.shown is some(shown) { <Pin minute={shown.minute} class="cursor-line"/> }
  </div>
}

view Legend() {
  <ul class="legend" aria-label="Key">
    <li><i data-standing="eligible"></i>"Eligible"</li>
    <li><i class="key-speech"></i>"Speaking"</li>
    <li><i data-standing="aside_in_room"></i>"Stood aside"</li>
    <li><i data-standing="aside_outside"></i>"Stood aside and out"</li>
    <li><i class="key-interest"></i>"Interest"</li>
    <li><i class="key-recess"></i>"Recess"</li>
    <li><i class="key-short"></i>"No quorum"</li>
    <li><i class="key-vote carried"><Icon name={icons.check}/></i>"Carried"</li>
    <li><i class="key-vote"><Icon name={icons.x}/></i>"Lost"</li>
    <li><i class="key-vote"><Icon name={icons.equal}/></i>"Tied"</li>
    <li><Icon name={icons.flag}/>"Flagged vote"</li>
  </ul>
}

// What runs down behind all the lanes.
view Backdrop() {
  <div class="backdrop" aria-hidden="true">
    for tick in @ticks { <Pin minute={F64(tick)} class="gridline"/> }
    if selection.item is some(item) {
      for index, sitting in item.sittings key index {
        <Bar span={sitting} class="selected-band tone-{findings.tone_of(item.id)}"/>
      }
    }
    for index, recess in findings.recesses key index {
      <Bar span={recess} class="recess"><span>"Recess"</span></Bar>
    }
  </div>
}
