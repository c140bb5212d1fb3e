// Has the browser read a picture file.
import browser
import ./tracing { Shading, columns, rows }

// A picture of another shape is fitted inside the frame, so that none of it is lost.
pub fn scan(file: File) -> Shading? {
  bitmap = await window.create_image_bitmap(file) catch _ { return none }
  pen = try OffscreenCanvas(columns, rows).get_context("2d")
  scale = min(F64(columns) / F64(bitmap.width), F64(rows) / F64(bitmap.height))
  (width, height) = ((F64(bitmap.width) * scale).ceil(), (F64(bitmap.height) * scale).ceil())
  pen.image_smoothing_quality = :high
  pen.draw_image(bitmap, (F64(columns) - width) / 2.0, (F64(rows) - height) / 2.0, width, height)
  bitmap.close()
  tracing.from_pixels(pen.get_image_data(0, 0, columns, rows).data.list())
}
