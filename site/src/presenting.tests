import test_tabs { BoundingBox, BrowserTab, css, wait }
import ./rules/design { Design, Milestone }
import ./rules/presets
import ./rules/samples { box }
import ./steps { enter, open_with }

with test_tabs

fn present(design: Design, gift: Str) -> BrowserTab {
  tab = open_with(design)
  tab.set_reduced_motion(true)
  tab.click("Live show")
  enter(tab, "Gift", gift)
  wait(2s)
  tab.click("Present")
  tab
}

fn is_inside(inner: BoundingBox, frame: BoundingBox) -> Bool {
  inner.x >= frame.x - 0.5
    and inner.y >= frame.y - 0.5
    and inner.x + inner.width <= frame.x + frame.width + 0.5
    and inner.y + inner.height <= frame.y + frame.height + 0.5
}

fn window_of(width: Int, height: Int) -> BoundingBox {
  BoundingBox { x: 0.0, y: 0.0, width: F64(width), height: F64(height) }
}

test "a small projector shows the whole bear, its labels and the total, and can be left" {
  set_time_limit(120s)
  (width, height, way_out) =
    each((800, 600, "button"), (853, 480, "escape"), (640, 360, "button"), (640, 360, "escape"))
  tab = present(presets.sample, "140,000")
  tab.resize(width, height)
  expect tab.texts(css(".raised, .of-goal")) == ["$140,000", "56% of $250,000"]
  expect tab.count(css(".label text")) == 13
  for it in tab.bounding_boxes(css(".blank, .label text, .raised, .of-goal")) {
    expect is_inside(it, window_of(width, height))
  }

  if way_out == "button" { tab.click("Show the controls") } else { tab.press("escape") }
  expect tab.is_visible("Add gift") and tab.is_visible("Design")
}

test "the gauge is beside the total on a larger projector, and above it on a phone" {
  tab = present(presets.sample, "140,000")
  for (width, height, gauge_width, total_x) in [
    (1024, 768, 632.0, 648.0), (390, 844, 358.0, 16.0),
  ] {
    tab.resize(width, height)
    expect tab.bounding_box(css(".picture")).width == gauge_width
    expect tab.bounding_box(css(".raised")).x == total_x
    for it in tab.bounding_boxes(css(".picture, .raised, .of-goal")) {
      expect is_inside(it, window_of(width, height))
    }
  }
}

// Its title takes the most lines, and so do the two announcements.
fn wordy() -> Design {
  Design {
    shape: [box(0, 0, 1000, 1000)],
    title: "W {"W".repeat(14)} {"W".repeat(14)} {"W".repeat(8)}",
    goal: 1_000_000_000,
    currency: :franc,
    steps: 24,
    milestones: List.filled_by(12, i => Milestone {
      amount: 100_000 * (1 + i % 2),
      name: "Wide name ".repeat(4),
    }),
  }
}

test "in any window from 640 by 360 up, everything is on the screen, and nothing overlaps" {
  set_time_limit(120s)
  tab = present(each(presets.sample, wordy()), "140,000")
  for width in [640, 641, 896, 897, 1280, 2560] {
    for height in [360, 480, 720, 900, 1400] {
      tab.resize(width, height)
      (window, picture) = (window_of(width, height), tab.bounding_box(css(".picture")))
      expect is_inside(tab.bounding_box(css(".app")), window)
      expect picture.width >= 0.4 * window.width and picture.height >= 0.4 * window.height
      expect tab.bounding_boxes(css(".blank, .label text")).all(it => is_inside(it, picture))

      boxes = tab.bounding_boxes(css(".picture, .scoreboard > *"))
      expect boxes.size == 6
      for i, it in boxes {
        expect is_inside(it, window) and boxes[..i].all(other => not it.overlaps(other))
      }
    }
  }
}
