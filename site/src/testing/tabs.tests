// Helpers for opening the page in a tab, playing there, and reading what it says.
import shading { Vec2, vec2 }
import test_tabs { BoundingBox, BrowserTab, becomes_true, css, open_blank_tab, wait }
import /site/src/camera { Camera }
import /site/src/world { World }

// ## Screens

// A window's width and height, in CSS pixels.
pub type Screen = (Int, Int)

pub const laptop: Screen = (1280, 800)
pub const small_phone: Screen = (320, 568)
pub const middling_phone: Screen = (360, 640)
pub const large_phone: Screen = (390, 740)
pub const upright_phones: List<Screen> = [small_phone, middling_phone, large_phone]
pub const all_phones: List<Screen> = upright_phones + [(740, 360), (667, 375)]

// The world runs without a GPU, but a notice then covers the middle of the canvas. An `idle` one
// draws nothing, which saves a second or so on each frame.
pub type Gpu = missing | idle | drawing

pub data Device { screen: Screen, has_touch: Bool = false, gpu: Gpu = :idle }

pub const desktop = Device { screen: (1200, 600) }
pub const phone = Device { screen: (390, 800), has_touch: true }
pub const no_gpu = Device { screen: laptop, gpu: :missing }

pub fn drawing_on(screen: Screen) -> Device { Device { screen, gpu: :drawing } }

// ## Opening the page

// A test's tab has four frames a second. The world only hears of a request at the next frame, so
// the helpers that make one wait for that.
pub const frame = 250ms

pub const loading_time = 300ms

pub fn open_page(device: Device, address: Str = "/") -> BrowserTab {
  tab = open_blank_tab()
  if device.gpu != :missing { tab.add_gpu() }
  if device.has_touch { tab.add_touch_screen() }
  tab.resize(device.screen.0, device.screen.1)
  tab.set_frame_rate(1000 / frame.ms())
  if device.gpu == :idle { tab.set_gpu_drawing(false) }

  // A page only gets 30 real seconds to load, while other tests' GPUs may be taking every core. A
  // hidden tab leaves its first frame until it's shown.
  tab.hide()
  tab.visit(address)
  tab.show()
  wait(loading_time)
  tab
}

// The first festival as `open_page` leaves it, which is after it has run for the loading time.
pub fn world_when_opened() -> World {
  var world = World.under_way(1)
  for _ in 0..loading_time.ms() * 60 / 1000 { world.step() }
  world
}

pub fn resize(tab: BrowserTab, screen: Screen, pixel_ratio: F64 = 1.0) {
  tab.resize(screen.0, screen.1, pixel_ratio: pixel_ratio)
  wait(frame)
}

// ## Where things are

pub fn size_of_canvas(tab: BrowserTab) -> Vec2 {
  box = tab.bounding_box(css("canvas"))
  vec2(F32(box.width), F32(box.height))
}

// The pixel of the canvas that shows a place, while the camera hasn't been moved. This does its own
// sums, so that it doesn't share a slip with `Camera.pixel_of`.
pub fn pixel_of(tab: BrowserTab, place: Vec2) -> Vec2 {
  box = tab.bounding_box(css("canvas"))
  shown = Camera { width: box.width, height: box.height }.view()
  (place - shown.top_left) / shown.size * vec2(F32(box.width), F32(box.height))
}

pub fn is_inside(box: BoundingBox, outer: BoundingBox) -> Bool {
  box.x >= outer.x
    and box.y >= outer.y
    and box.x + box.width <= outer.x + outer.width
    and box.y + box.height <= outer.y + outer.height
}

pub fn is_on_screen(box: BoundingBox, screen: Screen) -> Bool {
  is_inside(box, BoundingBox { x: 0.0, y: 0.0, width: F64(screen.0), height: F64(screen.1) })
}

// ## The mouse

pub fn point(tab: BrowserTab, pixel: Vec2) {
  tab.point_at(css("canvas"), F64(pixel.x), F64(pixel.y))
  wait(frame)
}

pub fn drag(tab: BrowserTab, from: Vec2, to: Vec2) {
  point(tab, from)
  tab.pointer_down()
  point(tab, to)
  tab.pointer_up()
  wait(frame)
}

pub fn click(tab: BrowserTab, pixel: Vec2) { drag(tab, pixel, pixel) }

// ## Fingers

pub fn touch(tab: BrowserTab, pixel: Vec2, finger: Int = 1) {
  tab.finger_down(css("canvas"), F64(pixel.x), F64(pixel.y), finger: finger)
}

pub fn slide(tab: BrowserTab, pixel: Vec2, finger: Int = 1) {
  tab.finger_move(css("canvas"), F64(pixel.x), F64(pixel.y), finger: finger)
  wait(frame)
}

pub fn let_go(tab: BrowserTab, finger: Int = 1) {
  tab.finger_up(finger: finger)
  wait(frame)
}

pub fn tap(tab: BrowserTab, pixel: Vec2) {
  touch(tab, pixel)
  let_go(tab)
}

// ## Keys and buttons

// The keys' names have spaces between them.
pub fn press_keys(tab: BrowserTab, keys: Str) {
  for key in keys.split(' ') { tab.press(key) }
  wait(frame)
}

pub fn start_over(tab: BrowserTab) {
  tab.click("Start over")
  tab.click("Yes, start over")
  wait(1s)
}

pub fn start_next(tab: BrowserTab) {
  tab.click("New festival")
  tab.click("Yes, start a new one")
  wait(1s)
}

// Leaves the first festival paused at 0:11, before any time has gone by.
pub fn open_paused(device: Device) -> BrowserTab {
  tab = open_page(device)
  tab.click("Pause")
  start_over(tab)
  tab
}

// Carries on, and pauses when the clock shows this time. At 3×, a frame is less than a second.
pub fn play_until(tab: BrowserTab, time: Str) {
  tab.click("3×")
  expect becomes_true(1m, () => tab.has_text(css(".clock"), time))
  tab.click("Pause")
}

pub fn wait_until_clear(tab: BrowserTab, time: Duration = 75s) {
  expect becomes_true(time, () => tab.has_text(css(".headline"), "The meadow is clear."))
}

// ## What the page says

pub fn sidebar_text(tab: BrowserTab) -> List<Text> { tab.texts(css(".sidebar")) }

pub fn stage_rows(tab: BrowserTab) -> List<Text> { tab.texts(css(".stage strong")) }

pub fn has_pegs(tab: BrowserTab) -> Bool { not tab.is_disabled("Pull up pegs") }

pub fn caption_title(tab: BrowserTab) -> List<Text> { tab.texts(css(".caption strong")) }

// Whether the caption says that the panel is marked, or none if it isn't about a panel.
pub fn says_marked(tab: BrowserTab) -> Bool? {
  if tab.count(css(".caption"), showing: "Marked for lifting. Click to unmark it.") == 1 {
    return true
  }

  if tab.count(css(".caption"), showing: "Not marked. Click to mark it") == 1 {
    false
  } else {
    none
  }
}
