import browser
import site
import ./art/landscape
import ./art/pen { Pen }
import ./art/plate
import ./game/generator

const config = site.Config { wasm: ["site/src/art/raster"] }

var seed = 1
live mine = generator.generate(:deep, @seed)

view Page() {
  live picture = plate.plate(@mine.events)

  task redraw {
    restart on @picture.image

    await next_draw()
    context = document.element("canvas#cliff").get_context("2d") else return
    pen = Pen { context, width: 1000.0 }
    hills = @mine.workings.hills
    landscape.draw_sky(pen)
    landscape.draw_distant_hills(pen, hills)
    landscape.draw_pithead(pen, hills)
    if @picture.image is some(image) { landscape.underground(pen, hills, () => pen.picture(image)) }
    landscape.draw_turf(pen, hills)
    landscape.draw_rulers(pen)
  }

  <main>
    <canvas id="cliff" width="1000" height="600" role="img" aria-label="The cliff"></canvas>
    <button on.click={@seed += 1}>"Another cliff"</button>
  </main>
}
