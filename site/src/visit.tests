// Helpers for the tests that open the page.
import shading { Rgb, Vec2, black, rgb, vec2 }
import test_tabs { BrowserTab, becomes_true, css, open_blank_tab, wait }
import ./dish_picture

pub const ferns_stalk = vec2(87.5, 174)
pub const ferns_heart = vec2(87, 115)
pub const open_water = vec2(172, 110)

// The software GPU is slow, so drawing is off except while a test looks.
pub fn open_page() -> BrowserTab {
  tab = open_blank_tab()
  tab.add_gpu()
  tab.resize(1100, 700)
  tab.set_frame_rate(10)
  tab.set_gpu_drawing(false)
  tab.visit("/")
  wait(200ms)
  tab
}

pub fn reload(tab: BrowserTab) {
  tab.reload()
  wait(200ms)
}

pub fn redraw(tab: BrowserTab) {
  tab.set_gpu_drawing(true)
  wait(100ms)
  tab.set_gpu_drawing(false)
}

// A grain is drawn only as it lands, when drawing is usually off. A new GPU gets them all again.
pub fn redraw_on_new_gpu(tab: BrowserTab) {
  tab.lose_gpu(missing_for: 1s)
  wait(1.9s)
  tab.set_gpu_drawing(true)
  wait(400ms)
  tab.set_gpu_drawing(false)
}

// Where a place is, in pixels, on a canvas that shows the whole dish.
fn pixel_of(tab: BrowserTab, canvas: Str, place: Vec2) -> Vec2 {
  camera = dish_picture.camera
  (place - camera.top_left) / camera.size * F32(tab.bounding_box(css(canvas)).width)
}

// The mean color round a place, from 0 to 255. One pixel might fall between two cells.
pub fn color_near(tab: BrowserTab, canvas: Str, place: Vec2) -> Rgb {
  (middle, step) = (pixel_of(tab, canvas, place), pixel_of(tab, canvas, vec2(-3.5, -3.5)).x)
  var sum = black
  for k in 0..16 {
    sum += color_at(tab, canvas, middle + (vec2(F32(k % 4), F32(k / 4)) - 1.5) * step)
  }

  sum / 16
}

pub fn is_leaf_green(color: Rgb) -> Bool { color.g > 130 and color.g > max(color.r, color.b) + 30 }

pub fn is_dark(color: Rgb) -> Bool { max(color.r, max(color.g, color.b)) < 90 }

pub fn point_at_place(tab: BrowserTab, canvas: Str, place: Vec2) {
  pixel = pixel_of(tab, canvas, place)
  tab.point_at(css(canvas), F64(pixel.x), F64(pixel.y))
}

pub fn drag_across(tab: BrowserTab, canvas: Str, from: Vec2, to: Vec2, hold: Duration = 0s) {
  point_at_place(tab, canvas, from)
  tab.pointer_down()
  point_at_place(tab, canvas, to)
  wait(hold)
  tab.pointer_up()
}

pub fn is_lamplit(color: Rgb) -> Bool { color.r > 140 and color.r > color.g > color.b }

pub fn is_paper(color: Rgb) -> Bool { color.r > 200 and color.g > 200 }

pub fn is_printed(color: Rgb) -> Bool { color.r < 150 and color.g > max(color.r, color.b) + 20 }

// `part` runs from (0, 0) at the canvas's top left to (1, 1).
pub fn color_in(tab: BrowserTab, canvas: Str, part: Vec2) -> Rgb {
  box = tab.bounding_box(css(canvas))
  color_at(tab, canvas, part * vec2(F32(box.width), F32(box.height)))
}

// The colors on a grid of `count` by `count` points, from one such part to another.
pub fn colors_in(tab: BrowserTab, canvas: Str, from: Vec2, to: Vec2, count: Size) -> List<Rgb> {
  List.filled_by(count * count, k => {
    color_in(
      tab,
      canvas,
      from + (to - from) * vec2(F32(k % count), F32(k / count)) / F32(count - 1),
    )
  })
}

// How many of 144 points in a patch of the dish show a cell that has fed.
pub fn fed_cells_in(tab: BrowserTab, from: Vec2, to: Vec2) -> Int {
  redraw(tab)
  colors_in(tab, "#dish", from, to, 12).count(color => color.g > 100)
}

fn color_at(tab: BrowserTab, canvas: Str, pixel: Vec2) -> Rgb {
  color = tab.color_at(css(canvas), F64(pixel.x), F64(pixel.y))
  rgb(F32(color.r), F32(color.g), F32(color.b))
}

pub fn is_pale(color: Rgb) -> Bool { color.b > 150 and color.g > color.r }

// How many cells the page says are swimming, settled and poured in.
pub fn figures(tab: BrowserTab) -> List<Int> {
  tab.texts(css(".sum b")).filter_map(text => text.replace(",", "").to_int())
}

// The figures of a dish in which no cell has settled, and none has been added.
pub const all_swimming = [48_000, 0, 48_000]

pub fn settled(tab: BrowserTab) -> Int { figures(tab)[1] }

// What Brightness and Flicker read.
pub fn dials(tab: BrowserTab) -> List<Text> { tab.texts(css(".dial span")) }

pub fn lens(tab: BrowserTab) -> Vec2 {
  [x, y] = ["cx", "cy"].filter_map(name => tab.attribute(css(".lens"), name)?.to_float())
    else panic("the lens has a place")
  vec2(F32(x), F32(y))
}

pub fn choose_photo(tab: BrowserTab, bytes: [u8]) {
  tab.add_file("photo.png", "image/png", bytes)
  tab.type(css("input[type=file]"), "photo.png")
  wait(500ms)
}

// Takes the hand from the middle of the dish to (120, 96), and drags it down to (120, 120).
pub fn drag_by_keys(tab: BrowserTab) {
  tab.focus(css(".dish"))
  for _ in 0..3 { tab.press("shift+right") }
  tab.key_down("space")
  for _ in 0..12 { tab.press("down") }
  tab.key_up("space")
}

pub fn pour_a_drop(tab: BrowserTab) {
  tab.click("Pour")
  drag_across(tab, "#dish", open_water, open_water)
}

pub fn clear_whole_slide(tab: BrowserTab) {
  tab.click("Blank")
  tab.click("Invert")
}

pub fn draw_an_l(tab: BrowserTab) {
  tab.click("Blank")
  drag_across(tab, "#dish", vec2(70, 50), vec2(70, 140))
  drag_across(tab, "#dish", vec2(70, 140), vec2(130, 140))
}

// Enough of the slide's picture to tell one slide from another.
pub fn look_of_slide(tab: BrowserTab) -> List<Rgb> {
  redraw(tab)
  [vec2(70, 80), vec2(122, 80), vec2(100, 140), vec2(120, 108), ferns_stalk, open_water].map(
    place => color_at(tab, "#slide", pixel_of(tab, "#slide", place))
  )
}

pub fn warnings(tab: BrowserTab) -> List<Text> { tab.texts(css(".toast")) }

// Lets the cells gather, presses Settle, and waits for the last to land. Returns how many settled.
pub fn settle_after(tab: BrowserTab, gathering: Duration) -> Int {
  wait(gathering)
  tab.click("Settle")
  wait(6s)
  settled(tab)
}

// Feeds every cell under clear glass, and then presses Settle, with no tick between the presses.
// Forty of them sink all 48,000. The GPU can be taken away just before the first.
pub fn settle_fed_cells(
  tab: BrowserTab,
  times: Int = 40,
  fed_for: Duration = 2s,
  gpu_lost_for: Duration = 0s,
) {
  clear_whole_slide(tab)
  wait(fed_for)
  if gpu_lost_for > 0s { tab.lose_gpu(missing_for: gpu_lost_for) }
  for _ in 0..times { tab.click("Settle") }
}

pub fn prints_on_line(tab: BrowserTab) -> Int { tab.count(css(".line img")) }

// Settles some cells, and hangs up their print. Returns how many they were. Unless it `is_drawn`,
// which is slower, its picture is black.
pub fn hang_a_print(tab: BrowserTab, is_drawn: Bool = false) -> Int {
  (cells, before) = (settle_after(tab, 1s), prints_on_line(tab))
  if is_drawn { redraw_on_new_gpu(tab) }
  tab.set_gpu_drawing(is_drawn)
  tab.click("Hang up")
  expect becomes_true(5s, () => prints_on_line(tab) == before + 1)
  tab.set_gpu_drawing(false)
  cells
}

// What the viewer says of each print on the line, in order.
pub fn captions(tab: BrowserTab) -> List<Text> {
  List.filled_by(prints_on_line(tab), k => {
    tab.click(css(".line button:nth-child({k + 1})"))
    [said] = tab.texts(css(".viewer p")) else panic("a print has one caption")
    tab.click("Close")
    said
  })
}

pub fn caption(number: Int, cells: Int) -> Text {
  "No. {number}: {cells.with_commas()} cells on paper"
}

pub fn take_down_print(tab: BrowserTab, number: Int) {
  for button in ["Print {number}", "Take down", "Take it down"] { tab.click(button) }
}

// Presses Save, which has to give one PNG that's named for the print.
pub fn saved_bytes(tab: BrowserTab, number: Int) -> List<u8> {
  before = tab.downloads().size
  for button in ["Print {number}", "Save"] { tab.click(button) }
  wait(1s)
  tab.click("Close")
  downloads = tab.downloads()
  [saved] = downloads[before..] else panic("one file was saved")
  expect saved.name == "algae-print-{number}.png" and saved.body.starts_with([0x89, 'P', 'N', 'G'])
  saved.body
}

// This is how a test looks at a saved picture. It's then on the canvas "#slide".
pub fn load_saved_print_as_slide(tab: BrowserTab, number: Int) {
  choose_photo(tab, saved_bytes(tab, number))
  redraw(tab)
}

// The picture is dark where the fern was, and bright elsewhere.
pub fn expect_fern_on_saved_print(tab: BrowserTab, number: Int) {
  load_saved_print_as_slide(tab, number)
  expect color_near(tab, "#slide", ferns_stalk).r < 140
  expect color_near(tab, "#slide", open_water).r > 220
}

pub fn says_none_sank(tab: BrowserTab) -> Bool {
  tab.has_text(css("body"), "No cell sank. Only fed cells settle.")
}
