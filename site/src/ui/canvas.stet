// Shows an image on a canvas, pixel for pixel.
import browser
import ../pictures { Image }

pub view Canvas(image: Image, label: Str) {
  var surface: HTMLCanvasElement? = none

  task repaint {
    restart on image, @surface

    if @surface is some(surface) { put(image, surface) }
  }

  <canvas role="img" aria-label={label} on.mount={@surface = element}></canvas>
}

fn put(image: Image, surface: HTMLCanvasElement) {
  surface.width = image.width
  surface.height = image.height
  pen = surface.get_context("2d") else return
  pen.put_image_data(ImageData(Uint8ClampedArray(image.bytes), image.width, image.height), 0, 0)
}
