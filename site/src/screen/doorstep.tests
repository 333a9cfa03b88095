import test_tabs { BrowserTab, css, wait }
import ../player { go, open_game }
import ../rules/background { Background, kinds, surround }
import ../rules/coal { Coal }
import ../rules/glow { Level }
import ../rules/samples { walk_of }
import ../rules/walk { Stop, Walk, is_plain_stop }
import ./camera { Device, Photo, Screenshots, photograph, use_device, wall_gray }

with test_tabs, Screenshots = process("read_screenshot.mjs")

// She meets every background, and leaves the ember at both of its limits.
const left_at: List<Level> = [52, 0, 100, 31, 77, 42, 12, 90, 45, 63, 47]

fn open_doorstep(device: Device) -> BrowserTab {
  tab = open_game(walks: [walk_of(50, left_at)])
  use_device(tab, device)
  go(tab, "Your last walk")
  tab
}

// The levels of the embers, row by row. Each has `span` units of the street around it.
fn levels_in(photo: Photo, columns: Int, span: F64, rows: Int = 1) -> List<Int> {
  (across, down) = (F64(photo.width) / F64(columns), F64(photo.height) / F64(rows))
  coal = coal_in(photo, columns, span, rows)
  List.filled_by(rows * columns, place => {
    (x, y) = (across * (F64(place % columns) + 0.5), down * (F64(place / columns) + 0.5))
    photo.ember_level(coal, x, y: y)
  })
}

fn coal_in(photo: Photo, columns: Int, span: F64, rows: Int) -> Coal {
  Coal(86.0 * (min(F64(photo.width) / F64(columns), F64(photo.height) / F64(rows)) / span))
}

// How many pixels aren't the wall's gray, leaving out the strip's rounded corners and its rim.
fn count_not_gray(photo: Photo, device: Device) -> Int {
  corner = (10.0 * device.pixel_ratio).ceil().to_int_clamped(1, 100)
  var count = 0
  for y in 1..photo.height - 1 {
    inset = if corner <= y < photo.height - corner { 1 } else { corner }
    for x in inset..photo.width - inset {
      if photo.color(x, y) != wall_gray { count += 1 }
    }
  }

  count
}

test "the strip shows every pixel of every ember, and nothing else but gray" {
  set_time_limit(300s)
  device = each(Device.all)
  tab = open_doorstep(device)
  (columns, rows) = if device.width <= 640 { (6, 2) } else { (12, 1) }
  strip = photograph(tab, device, "strip")
  expect levels_in(strip, columns, 140.0, rows: rows) == [50] + left_at
  expect count_not_gray(strip, device)
    == 12 * coal_in(strip, columns, 140.0, rows).grains.count(spot => spot is not none)

  // The scenery is partly back, and then wholly.
  tab.click("Put the scenery back")
  for _ in 0..2 {
    wait(500ms)
    expect levels_in(photograph(tab, device, "strip"), columns, 140.0, rows: rows) == [50] + left_at
  }
}

test "the second look shows the very same pixels in and out of the scenery" {
  set_time_limit(300s)
  device = each(Device.all)
  tab = open_doorstep(device)
  for (stop, level) in [("Stop 3: Lit doorway", 100), ("Stop 7: Shadowed tile", 12)] {
    tab.type("Stop to look at", stop)
    tab.hover(css(".close-look ul"))  // This scrolls to the captions, so all of it shows.
    wait(100ms)
    expect levels_in(photograph(tab, device, "triptych"), 3, 290.0) == [50, level, level]
  }
}

// All its scenery is of one kind, and has the seed 5, except that the third stop has `odd_seed`.
fn walk_past(kind: Background, odd_seed: Int) -> Walk {
  var walk = Walk(50)
  for index in 0..11 {
    background = if is_plain_stop(index) { Background.plain } else { kind }
    walk.leave(Stop { background, seed: if index == 2 { odd_seed } else { 5 }, level: 50 })
  }

  walk
}

test "each kind of scenery is generated from its stop's seed, and from nothing else" {
  set_time_limit(300s)
  kind = each(kinds)
  expect surround(kind, 197) == surround(kind, 5)  // So a difference isn't just one of tone.
  tab = open_game(walks: [walk_past(kind, 197)])
  tab.click("Your last walk")
  pictures = [2, 3, 4].map(number => {
    tab.type("Stop to look at", "Stop {number}: {kind.label}")
    tab.hover(css("canvas.triptych"))
    wait(100ms)
    photograph(tab, :monitor, "triptych").pixels
  })

  expect [pictures[1] == pictures[0], pictures[2] == pictures[0]] == [false, true]
}
