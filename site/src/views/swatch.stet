import ../color { Color }

pub view Swatch(color: Color) {
  <span class="swatch" style.background-color="{color.css()}"></span>
}
