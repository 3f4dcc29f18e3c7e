// A picture of a history that follows it as it changes: a quick one at once, and a sharp one as
// soon as it has kept still for a moment.
import browser
import worker
import ../geology/event { Event }
import ./raster

const quick_width = 560
const sharp_width = 1800

pub helper plate(events: List<Event>?) {
  pub var image: OffscreenCanvas? = none

  task repaint {
    restart on events

    wanted = events else {
      @image = none
      return
    }

    @image = image_of(raster.paint(wanted, quick_width), quick_width)
    await sleep(200ms)
    pixels = await paint_sharply(wanted) else return
    @image = image_of(pixels, sharp_width)
  }
}

fn paint_sharply(events: List<Event>) -> List<u8>? {
  await worker.run(() => raster.paint(events, sharp_width))
}

fn image_of(pixels: [u8], width: Int) -> OffscreenCanvas {
  image = OffscreenCanvas(width, raster.height_for(width))
  context = image.get_context("2d") else panic("a new canvas has a 2D context")
  context.put_image_data(ImageData(Uint8ClampedArray(pixels), width), 0, 0)
  image
}
