import test_tabs { BrowserTab, css }
import ./helpers { are_labels_readable, choose, open_scene }

with test_tabs

const scene = "[48] ANN: First line. | Other line. [144]\n[1:00] BO: Much later. [1:02]"

// The frames that each match is drawn from and to, when the timeline shows `frames` from zero.
fn drawn_at(tab: BrowserTab, selector: Str, frames: Int = 480) -> List<(Int, Int)> {
  lanes = tab.bounding_box(css(".lanes"))
  scale = F64(frames) / lanes.width
  tab.bounding_boxes(css(selector)).map(box => {
    (nearest((box.x - lanes.x) * scale), nearest((box.x + box.width - lanes.x) * scale))
  })
}

fn nearest(frame: F64) -> Int { frame.round().to_int() else panic("a box is finite") }

test "the timeline draws subtitles, cuts and the playhead at their frames" {
  tab = open_scene(scene, cuts: "100, 300")
  tab.type("Position", "10")
  expect drawn_at(tab, ".block") == [(48, 100), (100, 144)]
  expect drawn_at(tab, ".cut").map(span => span.0) == [100, 300]
  expect drawn_at(tab, ".playhead") == [(10, 10)]
  tab.click("Zoom in")
  expect drawn_at(tab, ".block", frames: 240) == [(48, 100), (100, 144)]

  tab.type("Position", "1450")
  expect tab.texts(css(".block")) == ["Much later."] and tab.texts(css(".tick")).has("1:00")
}

test "dragging along it moves the playhead, until the drag ends or is interrupted" {
  tab = open_scene(scene)
  tab.type("Position", "0")
  (lanes, quarter) = (css(".lanes"), tab.bounding_box(css(".lanes")).width / 4.0)
  tab.click("Play")
  tab.point_at(lanes, quarter, 40.0)
  tab.pointer_down()
  expect tab.is_visible("frame 120") and tab.is_visible("Play")
  tab.point_at(lanes, 2.0 * quarter, 40.0)
  tab.pointer_up()
  tab.point_at(lanes, 3.0 * quarter, 40.0)
  expect tab.is_visible("frame 240")

  tab.finger_down(lanes, quarter, 40.0)
  tab.cancel_touch()
  tab.point_at(lanes, 2.0 * quarter, 40.0)
  expect tab.is_visible("frame 120")
}

test "the ruler, the anchors and the overview are drawn from the same times" {
  tab = open_scene(scene)
  tab.type("Position", "0")
  expect drawn_at(tab, ".tick")[3].0 == 144 and tab.texts(css(".tick"))[3] == "0:06"
  expect tab.texts(css(".typed-start")) == ["First line."]
  expect tab.texts(css(".typed-end")) == ["Other line."]

  bar = css(".overview .voice-2")
  expect tab.attribute(css(".overview svg"), "viewBox") == "0 0 1512 10"
  expect tab.attribute(bar, "x") == "1440" and tab.attribute(bar, "width") == "48"
}

test "at 29.97 the margin, the ruler and the cuts all keep real time" {
  tab = open_scene("[20:00] ANN: Hello. [1202s]", cuts: "20:00")
  choose(tab, "Frames a second", "29.97")
  tab.click("Go to subtitle 1")
  expect tab.is_visible("frame 35964") and tab.texts(css(".cut")) == ["20:00"]
  expect tab.bounding_box(css(".cut")).x == tab.bounding_box(css(".block")).x
  expect tab.attribute(css(".overview .voice-1"), "width") == "60"
  expect tab.texts(css(".clock")) == ["20:00"]

  block = tab.bounding_box(css(".block"))
  expect (tab.bounding_box(css(".tick", text: "20:00")).x - block.x).abs() < 0.5
  expect (tab.bounding_box(css(".tick", text: "20:02")).x - block.x - block.width).abs() < 0.5
}

test "a cut's label is whole or left off, at any width and zoom" {
  set_time_limit(120s)
  names =
    List.filled_by(120, i => if i % 3 == 0 { "00:00:{(i / 3).zero_pad(2)}:00" } else { "{i * 8}" })
  tab = open_scene("", cuts: names.join(" "))
  for width in [1280, 900, 340] {
    tab.resize(width, 800)
    for zoom in ["Zoom in", "Zoom out", "Zoom out", "Zoom in"] {
      tab.click(zoom)
      expect are_labels_readable(tab) and tab.count(css(".cut b")) < tab.count(css(".cut"))
    }
  }
}
