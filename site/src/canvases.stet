// The page's canvases, each of which is painted afresh for every frame.
import browser
import ./game
import ./picture/meter
import ./picture/pen { Area, Canvas, fresh_canvas }
import ./picture/scene { Shot }
import ./picture/trace
import ./sleep { calm_limit }

fn current_shot(now: F64) -> Shot {
  Shot { heist: game.heist, time: game.ringing_time, seconds: now / 1000.0 }
}

// Where the briefing or the outcome is, measured from the canvas's corner.
fn card_over(element: HTMLCanvasElement) -> Area? {
  card = (try document.query_selector(".overlay-card")).get_bounding_client_rect()
  corner = element.get_bounding_client_rect()
  Area {
    left: card.left - corner.left,
    top: card.top - corner.top,
    right: card.right - corner.left,
    bottom: card.bottom - corner.top,
  }
}

fn film_scene(element: HTMLCanvasElement) {
  var last_frame = await Window.next_frame()
  var camera_x = current_shot(last_frame).subject_x()
  loop {
    now = await Window.next_frame()
    shot = current_shot(now)

    // The camera glides after the thief, but cuts to her at the start, so that the dial is in view
    // for her second step wherever the last heist ended.
    catching_up = if shot.heist.steps_taken() <= 1 {
      1.0
    } else {
      1.0 - ((last_frame - now) / 350.0).exp()
    }

    camera_x += (shot.subject_x() - camera_x) * catching_up
    last_frame = now
    if fresh_canvas(element) is some(canvas) {
      scene.paint(canvas, shot, camera_x, card_over(element))
    }
  }
}

// A finger that lifts would otherwise click on any card that had appeared under it.
pub view Scene() {
  <canvas
    id="scene"
    class="step-surface"
    role="img"
    aria-label="A thief crossing a giant in a striped nightshirt"
    on.touchend.prevent={}
    on.mount={await film_scene(element)}
  ></canvas>
}

fn film(element: HTMLCanvasElement, paint: fn(Canvas)) {
  loop {
    _ = await Window.next_frame()
    if fresh_canvas(element) is some(canvas) { paint(canvas) }
  }
}

pub view Meter() {
  <canvas
    id="meter"
    role="img"
    aria-label="The needle is in the {if game.motion_at_head.abs() > calm_limit { "red" } else { "green" }}"
    on.mount={await film(element, canvas => meter.paint(canvas, game.motion_at_head))}
  ></canvas>
}

pub view Trace() {
  <canvas
    id="trace"
    role="img"
    aria-label="A trace of {game.heist.steps_this_trip().with_noun("tremor", "tremors")}"
    on.mount={await film(element, canvas => trace.paint(canvas, game.heist))}
  ></canvas>
}
