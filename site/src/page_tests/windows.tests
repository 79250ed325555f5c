// The page's layout, in windows of every shape.
import shading { vec2 }
import test_tabs { BoundingBox, css, open_tab, role }
import ./show { button, hint_in, open_show, out_label, picture, tap_hint }

with test_tabs

fn is_inside(box: BoundingBox, outer: BoundingBox) -> Bool {
  outer.x <= box.x
    and box.x + box.width <= outer.x + outer.width
    and outer.y <= box.y
    and box.y + box.height <= outer.y + outer.height
}

fn is_in_window(box: BoundingBox, width: Int, height: Int) -> Bool {
  is_inside(box, BoundingBox { x: 0.0, y: 0.0, width: F64(width), height: F64(height) })
}

fn windows() -> List<(Int, Int)> {
  var sizes = List<(Int, Int)>()
  for width in [320, 400, 480, 568, 640, 768, 769, 844, 1024, 1366, 2560] {
    for height in [280, 320, 390, 480, 481, 560, 640, 900, 1400] {
      if width >= 480 or height >= 320 { sizes.push((width, height)) }
    }
  }

  sizes
}

test "a window that's both narrow and short gives up none of its picture to the button" {
  tab = open_tab("/")
  tab.resize(each(320, 440), 410)
  expect tab.bounding_box(picture).height >= 220.0
  expect not tab.overflows_horizontally(css("html"))
}

test "a phone on its side shows the whole height of the world" {
  tab = open_tab("/")
  tab.resize(667, 331)
  box = tab.bounding_box(picture)
  expect box.width <= 2.0 * box.height + 1.0
}

test "a split screen shows the whole hut, with her remark above its room and its door" {
  set_time_limit(10m)
  width = each(412, 320, 479)
  var show = open_show()
  show.tab.resize(width, 320)
  box = show.tab.bounding_box(picture)

  show.play_until(world => world.ticks >= 5 * 60)
  expect show.remarks() == ["Not the beans!"] and is_inside(show.bubble(), box)
  for corner in [show.aboard(-34, -39), show.aboard(36, -39), show.aboard(54, -19)] {
    expect show.bubble_height_over(corner) > 0.0
  }

  // These are the top of the open lid, the comb, the tail and the door.
  show.play_until(world => world.ticks >= 13 * 60)
  for tip in [vec2(-26, -78), vec2(0, -68), vec2(-65, -12), vec2(54, -8)] {
    (x, y) = show.pixel_of(show.world.hut.to_world(tip))
    expect 0.0 < x < box.width and 0.0 < y < box.height
  }

  expect show.shows_hut()
  for part in show.tab.bounding_boxes(css("canvas, .dials label, .send, .tally div")) {
    expect is_in_window(part, width, 320)
  }
}

// The world is twice as wide as it's high, so a wider picture would lose the sky, and then the hut.
test "every window shows the whole height of the world, at a fair size, with all of the panel" {
  set_time_limit(10m)
  tab = open_tab("/")
  for (width, height) in windows() {
    tab.resize(width, height)
    box = tab.bounding_box(picture)
    expect box.width <= 2.0 * box.height + 1.0
    is_split_screen = width < 480 and height < 400
    expect min(box.width, box.height) >= if is_split_screen { 180.0 } else { 220.0 }
    for part in [picture, css("h1"), css(".dials"), button, css(".tally")] {
      expect is_in_window(tab.bounding_box(part), width, height)
    }

    expect not tab.overflows_horizontally(css("html"))
  }
}

test "in every window, the hint about the arrows moves nothing, and covers nothing" {
  set_time_limit(10m)
  tab = open_tab("/")
  parts = css("canvas, h1, .dials, .send, .tally")
  for (width, height) in windows() {
    tab.resize(width, height)
    boxes = tab.bounding_boxes(parts)
    tab.press_in(picture, "down")
    expect tab.bounding_boxes(parts) == boxes

    hint = tab.bounding_box(css(".arrows"))
    expect boxes.all(box => not box.overlaps(hint))
    expect is_in_window(hint, width, height)
    tab.press("tab")
    expect hint_in(tab) == tap_hint
  }
}

test "in every window, the panel's parts are apart, and none moves when the button's words change" {
  set_time_limit(10m)
  var show = open_show()
  show.spill_once()
  parts = css("canvas, hgroup, .dials label, .send, .tally dt, .tally dd")
  layouts = windows().map(((width, height)) => {
    show.tab.resize(width, height)
    show.tab.bounding_boxes(parts)
  })

  show.send_witch()
  for number, (width, height) in windows() {
    show.tab.resize(width, height)
    boxes = show.tab.bounding_boxes(parts)
    expect show.button_label() == out_label and boxes == layouts[number]
    for box in boxes {
      expect boxes.all(other => other == box or not other.overlaps(box))
      expect is_in_window(box, width, height)
    }

    expect show.tab.bounding_boxes(css("input")).all(dial => dial.width >= 70.0)
  }
}

test "only a window that's both narrow and short leaves the title to screen readers" {
  (width, height, is_seen) = each((412, 320, false), (412, 416, true), (480, 320, true))
  tab = open_tab("/")
  tab.resize(width, height)
  title = tab.bounding_box(role(:heading, "The Hut Is Hungry"))
  expect if is_seen { title.width > 100.0 and title.height > 20.0 } else { title.width <= 1.0 }
}
