// Shows pixels as text, with x along the top and y down the side.
import ./bitmap { Bitmap }
import ./geometry { Rect }

// The lines are passed on one at a time, since a whole dump can be far larger than the image.
pub fn each_line<E>(image: Bitmap, area: Rect, emit: fn(Str) fails E) {
  proved require area.is_inside(image.bounds())

  digits = image.depth.ceil_div(4)
  margin = "{area.y + area.height - 1}".size
  emit(" ".repeat(margin + 2) + ruler(area, pitch: digits + 1))

  for y in area.y..area.y + area.height {
    var line = "{y}".pad_start(margin) + " "
    for x in area.x..area.x + area.width {
      pixel = image.get(x, y)
      line.push(' ')
      if image.depth == 1 {
        line.push(if pixel == 0 { '.' } else { '#' })
      } else {
        line.add(pixel.hex(digits))
      }
    }

    emit(line)
  }
}

// Labels as many columns as there's room for. A label starts right above its column.
fn ruler(area: Rect, pitch: Int) -> Text {
  require pitch > 0

  label_size = "{area.x + area.width - 1}".size
  columns_per_label = (label_size + 1).ceil_div(pitch)
  var line = ""
  for across in 0..area.width by columns_per_label {
    line.add(" ".repeat(across * pitch - line.size))
    line.add_int(area.x + across)
  }

  line
}
