// Makes a file of a scroll. A reset of the browser's graphics wipes every sheet without warning, so
// a print is checked once it's made, and a spoiled one is made again from nothing.
import browser
import ../rules/chair { Chair }
import ./land
import ./tail

pub table Format | media_type: Str | sharpness: F64 {
  full           | "image/png"     | 1.5
  miniature      | "image/webp"    | 0.2
}

pub fn paint_on(sheet: HTMLCanvasElement, chair: Chair, ice: HTMLCanvasElement, format: Format) {
  pen = sheet.get_context("2d") else return
  tail.paint(pen, chair.shave, ice, chair.is_retouched, format.sharpness)
}

pub fn new_sheet(chair: Chair, ice: HTMLCanvasElement, format: Format) -> HTMLCanvasElement? {
  sheet = try document.create_element("canvas").as<HTMLCanvasElement>()
  paint_on(sheet, chair, ice, format)
  sheet
}

// Prints a sheet that this chair's scroll has been painted on. Returns none if the browser won't
// give up a whole picture.
pub fn of_sheet(
  sheet: HTMLCanvasElement,
  chair: Chair,
  ice: HTMLCanvasElement,
  format: Format,
) -> Blob? {
  if await checked(sheet, ice, format) is some(picture) { return picture }
  fresh_ice = try land.prepare(chair.shave.comet.terrain)
  await checked(try new_sheet(chair, fresh_ice, format), fresh_ice, format)
}

// Returns none if the sheet has been wiped, or the ice that was laid on it had been. It goes by a
// duplicate, since a canvas that's on show may be painted again in the meantime.
fn checked(sheet: HTMLCanvasElement, ice: HTMLCanvasElement, format: Format) -> Blob? {
  if is_lost(ice) { return none }
  duplicate = OffscreenCanvas(sheet.width, sheet.height)
  pen = try duplicate.get_context("2d")
  pen.draw_image(sheet, 0, 0)
  picture = await duplicate.convert_to_blob(type: format.media_type) catch _ { return none }

  // The paper is opaque, and a wiped sheet is clear.
  corner = pen.get_image_data(0, 0, 1, 1) catch _ { return none }
  if corner.data.list()[3] == 0 or is_lost(ice) { none } else { picture }
}

// Not every browser can be asked.
fn is_lost(sheet: HTMLCanvasElement) -> Bool {
  pen = sheet.get_context("2d") else return true
  pen.is_context_lost() catch _ { false }
}
