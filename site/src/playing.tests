import test_tabs { BrowserTab, css, wait }
import ./helpers { choose, open_scene }

with test_tabs

const scene = "[1s] ANN: Déjà vu? [3s]\n[4s] BO: We rowed all night, and the fog never lifted. [8s]"

fn caption(tab: BrowserTab) -> List<Text> { tab.texts(css(".caption p")) }

fn timecode(tab: BrowserTab) -> Text { tab.texts(css(".timecode")).join("") }

test "the preview plays each subtitle at its time, and stops at the end" {
  tab = open_scene(scene, cuts: "84")
  for _ in 0..3 { tab.click("Previous subtitle") }
  expect timecode(tab) == "00:00:00:00" and caption(tab).is_empty()

  tab.click("Play")
  wait(1200ms)
  expect caption(tab) == ["Déjà vu?"] and tab.is_visible("Shot 1")
  wait(2500ms)
  expect caption(tab).is_empty() and tab.is_visible("Shot 2")
  wait(4100ms)
  expect caption(tab) == ["We rowed all night,", "and the fog never lifted."]
  wait(2s)
  expect timecode(tab) == "00:00:09:00" and tab.is_visible("frame 216")

  tab.click("Play")
  wait(1200ms)
  tab.click("Pause")
  wait(5s)
  expect caption(tab) == ["Déjà vu?"]
  tab.click("Next subtitle")
  expect timecode(tab) == "00:00:04:00"
}

test "an empty script can be played" {
  tab = open_scene("")
  tab.click("Play")
  wait(2s)
  expect tab.is_visible("Play") and caption(tab).is_empty()
}

test "the cursor follows the words, and typing stops it there" {
  tab = open_scene(scene)
  for _ in 0..3 { tab.click("Previous subtitle") }
  tab.click("Play")
  wait(1200ms)
  expect tab.texts(css("#spoken")) == ["Déjà"] and tab.texts(css(".speech.showing")) == ["Déjà vu?"]
  wait(1300ms)
  expect tab.texts(css("#spoken")) == ["vu?"]

  tab.press_in("Script", "x")
  expect tab.value("Script") == scene.replace("vu?", "xvu?") and tab.is_visible("Play")
}

test "the preview follows the caret" {
  tab = open_scene("[1s] Ééééééé [2s] a [3s] b")
  expect caption(tab) == ["b"]
  for _ in 0..7 { tab.press_in("Script", "left") }
  expect caption(tab) == ["a"] and timecode(tab) == "00:00:02:00"
}

test "a long script scrolls to the spoken word" {
  tab = open_scene("First.{"\n".repeat(60)}Last.")
  tab.click("Previous subtitle")
  expect tab.texts(css("#spoken")) == ["First."]
  expect tab.bounding_box(css("#spoken")).overlaps(tab.bounding_box(css("#script-scroller")))
}

test "the keys step through the subtitles, which show from their first frame to their last" {
  tab = open_scene(scene)
  tab.click("Go to subtitle 1")
  tab.press("down")
  expect timecode(tab) == "00:00:04:00" and caption(tab).size == 2
  tab.press("left")
  expect timecode(tab) == "00:00:03:23" and caption(tab).is_empty()
  tab.press("up")
  expect timecode(tab) == "00:00:01:00"
  tab.press("space")
  expect tab.is_visible("Pause")

  tab.type("Position", "71")
  expect caption(tab) == ["Déjà vu?"]
  tab.press_in("Position", "right")
  expect timecode(tab) == "00:00:03:00" and caption(tab).is_empty()
}

test "a key does one thing at a time" {
  tab = open_scene(scene)
  tab.press_in("Script", "space")
  expect tab.is_visible("Play")
  tab.press("ctrl+enter")
  expect tab.is_visible("Pause") and tab.value("Script") == "{scene} "
  tab.press_in("Pause", "space")
  expect tab.is_visible("Play")
}

test "a shot begins on the very frame of its cut" {
  tab = open_scene(scene, cuts: "84")
  tab.type("Position", "83")
  expect tab.is_visible("Shot 1")
  tab.type("Position", "84")
  expect tab.is_visible("Shot 2")
}

test "the preview keeps real time at another frame rate" {
  tab = open_scene(scene)
  choose(tab, "Frames a second", "30")
  tab.type("Position", "0")
  tab.click("Play")
  wait(3300ms)
  expect timecode(tab).starts_with("00:00:03:")
}
