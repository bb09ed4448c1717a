// The sofa in its upholstery.
import browser
import worker
import ../state/workshop
import ../upholstery/fabric { Fabric }
import ../upholstery/portrait { height, portrait, width }

// A portrait takes longer than a frame. So each is finished in a worker, and then the next is of
// whatever the sofa has become.
fn keep_painting(canvas: HTMLCanvasElement) {
  pen = canvas.get_context("2d") else return
  loop {
    (plan, cover) = (workshop.plan, workshop.fabric)
    cells = workshop.sofa.cells()
    pixels = await worker.run(() => portrait(cells, cover)) else portrait(cells, cover)
    pen.put_image_data(ImageData(Uint8ClampedArray(pixels), width), 0, 0)
    await until workshop.plan != plan or workshop.fabric != cover
  }
}

pub view Showroom() {
  <div class="showroom">
    <canvas
      id="showroom"
      width={width}
      height={height}
      role="img"
      aria-label="Your sofa, in {workshop.fabric.name} velvet"
      on.mount={await keep_painting(element)}
    ></canvas>
    if workshop.sofa.score == 0 {
      <p>"Nothing got through. Bring the poses back toward the corridor."</p>
    }
    <div class="swatches" role="group" aria-label="Fabric">
      for choice in Fabric.all {
        <button
          class="plain"
          aria-label={choice.title}
          title={choice.title}
          aria-pressed={choice == workshop.fabric}
          style.background-color={choice.color}
          on.click={workshop.upholster(choice)}
        ></button>
      }
    </div>
  </div>
}
