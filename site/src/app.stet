import browser
import ./picture/pen { fresh_sheet }
import ./picture/scene

fn keep_painting(canvas: HTMLCanvasElement) {
  loop {
    now = await Window.next_frame()
    if fresh_sheet(canvas) is some(sheet) { scene.paint(sheet, now / 1000.0) }
  }
}

view Page() {
  <main class="game dark">
    <header><h1>"Across the Sleeping Giant"</h1></header>
    <div class="stage">
      <canvas
        id="scene"
        role="img"
        aria-label="A giant asleep in a striped nightshirt"
        on.mount={await keep_painting(element)}
      ></canvas>
    </div>
  </main>
}
