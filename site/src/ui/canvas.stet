// Shows an image on a canvas, pixel for pixel.
import browser
import ../landscape/landscape { pixels_per_mm }
import ../pictures { Image }
import ../png_scale

pub view Canvas(image: Image, label: Str) {
  var surface: HTMLCanvasElement? = none

  task repaint {
    restart on image, @surface

    if @surface is some(surface) { put(image, surface) }
  }

  <canvas
    role="img"
    aria-label={label}
    style.--shape={shape(image.width, image.height)}
    on.mount={@surface = element}
  ></canvas>
}

// The style sheets size every picture by this.
pub fn shape(width: Int, height: Int) -> F64 { F64(width) / F64(height) }

fn put(image: Image, surface: HTMLCanvasElement) {
  surface.width = image.width
  surface.height = image.height
  pen = surface.get_context("2d") else return
  pen.put_image_data(image_data(image), 0, 0)
}

// Saves a picture of a finished landscape, which prints at the block's size.
pub fn download(image: Image, name: Str) {
  surface = OffscreenCanvas(image.width, image.height)
  pen = surface.get_context("2d") else panic("a new canvas has a 2D context")
  pen.put_image_data(image_data(image), 0, 0)
  blob = await surface.convert_to_blob(type: "image/png")
  png = png_scale.with_scale((await blob.array_buffer()).list(), pixels_per_mm)
  Files.download(File([Uint8Array(png)], name, type: "image/png"))
}

fn image_data(image: Image) -> ImageData {
  ImageData(Uint8ClampedArray(image.bytes), image.width, image.height)
}
