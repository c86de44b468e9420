// The timeline: lanes that share one axis of time.
import page
import ../rules/clock { time_text }
import ../state/camera
import ../state/findings
import ./agenda_lane { AgendaLane }
import ./motion_lanes { MotionLane, VoteLane }
import ./parts { Bar, Lane, Pin }
import ./people_lanes { PeopleLanes }
import ./quorum_lane { QuorumLane }

const least_tick_pixels = 64.0

live ticks = camera.shown.ticks(camera.shown.step(least_tick_pixels, camera.width))

pub view Timeline() {
  task measure {
    await page.watch_rect(".backdrop", box => if box is some(found) {
      camera.set_width(found.width)
    })
  }

  <section class="timeline" aria-label="Timeline">
    <div class="lanes">
      <Backdrop/>
      <Lane label="" class="axis">
        for tick in @ticks { <Pin minute={F64(tick)}>{time_text(tick)}</Pin> }
      </Lane>
      <AgendaLane/>
      <MotionLane/>
      <VoteLane/>
      <QuorumLane/>
      <PeopleLanes/>
    </div>
  </section>
}

// What runs down behind all the lanes.
view Backdrop() {
  <div class="backdrop" aria-hidden="true">
    for tick in @ticks { <Pin minute={F64(tick)} class="gridline"/> }
    for index, recess in findings.recesses key index {
      <Bar span={recess} class="recess"><span>"Recess"</span></Bar>
    }
  </div>
}
