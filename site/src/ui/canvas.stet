// Shows an image on a canvas, pixel for pixel.
import browser
import ../landscape/landscape { pixels_per_mm }
import ../pictures { Image }
import ../png_scale

pub view Canvas(image: Image, label: Str) {
  var surface: HTMLCanvasElement? = none

  // A restart of the browser's graphics wipes the canvas. It can't be painted until the browser
  // gives it back, and she may print before then, so each loss gets a new one.
  var losses = 0

  fn adopt(element: HTMLCanvasElement) {
    @surface = element
    element.on_contextlost(_ => @losses += 1)

    // The page isn't told of a loss until its next frame, which a hidden tab doesn't get.
    window.on_beforeprint(_ => if is_lost(element) { @losses += 1 })
  }

  task repaint {
    restart on image, @surface

    if @surface is some(surface) { put(image, surface) }
  }

  <canvas
    key={@losses}
    role="img"
    aria-label={label}
    style.--shape={shape(image.width, image.height)}
    on.mount={adopt(element)}
  ></canvas>
}

// The style sheets size every picture by this.
pub fn shape(width: Int, height: Int) -> F64 { F64(width) / F64(height) }

fn is_lost(surface: HTMLCanvasElement) -> Bool {
  pen = surface.get_context("2d") else return false

  // A browser that can't be asked doesn't tell of losses either.
  pen.is_context_lost() catch _ { false }
}

fn put(image: Image, surface: HTMLCanvasElement) {
  surface.width = image.width
  surface.height = image.height
  pen = surface.get_context("2d") else return
  pen.put_image_data(image_data(image), 0, 0)
}

// Saves a picture of a finished landscape, which prints at the block's size.
pub fn download(image: Image, name: Str) {
  surface = OffscreenCanvas(image.width, image.height)
  pen = surface.get_context("2d") else panic("a new canvas has a 2D context")
  pen.put_image_data(image_data(image), 0, 0)
  blob = await surface.convert_to_blob(type: "image/png")
  png = png_scale.with_scale((await blob.array_buffer()).list(), pixels_per_mm)
  Files.download(File([Uint8Array(png)], name, type: "image/png"))
}

fn image_data(image: Image) -> ImageData {
  ImageData(Uint8ClampedArray(image.bytes), image.width, image.height)
}
