// A small square of a color. Its styles are in style.css.
import ../rules/inks { Rgb }

pub view Swatch(color: Rgb) {
  <span class="swatch" style.background-color="{color.color()}"></span>
}
