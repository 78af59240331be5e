// Makes a slide of a picture from the person's own device.
import browser
import ./slide { Slide }
import ./spots

// The picture is cropped to a square. It's none if the browser can't read the file.
pub fn to_slide(file: File) -> Slide? {
  picture = await window.create_image_bitmap(file) catch _ { return none }
  pen = OffscreenCanvas(spots.across, spots.across).get_context("2d")
    else panic("a new canvas has a 2D context")

  // A drawing in black with no background would otherwise be all black.
  pen.fill_style = "white"
  pen.fill_rect(0, 0, spots.across, spots.across)

  side = min(picture.width, picture.height)
  (left, top) = ((picture.width - side) / 2, (picture.height - side) / 2)
  pen.image_smoothing_quality = :high
  pen.draw_image(picture, left, top, side, side, 0, 0, spots.across, spots.across)
  Slide.of_pixels(pen.get_image_data(0, 0, spots.across, spots.across).data.list())
}
