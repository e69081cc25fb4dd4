import test_tabs { BrowserTab, css }
import ./helpers { choose_rate, open_scene }

with test_tabs

fn problems(tab: BrowserTab) -> List<Text> {
  tab.click(css("[role=tab]", showing: "Checks"))
  tab.texts(css(".check.problem"))
}

test "drop-frame timecode is read with either mark, and shown with a semicolon" {
  tab = open_scene("[00:00:59;00] Hello. [00:01:00:02]")
  choose_rate(tab, "29.97 drop-frame")
  expect tab.texts(css(".edge")) == ["00:00:59;00", "00:01:00;02"]
  tab.type("Position", "1800")
  expect tab.texts(css(".timecode")) == ["00:01:00;02"]
}

test "Checks says why a skipped label or a semicolon can't be read" {
  (rate, time, reason) = each(
    (
      "29.97 drop-frame",
      "00:01:00;01",
      "drop-frame skips it: only every tenth minute begins with frames 00 and 01",
    ),
    ("29.97", "00:01:00;02", "a semicolon is read only at the rate 29.97 drop-frame"),
  )
  tab = open_scene("[{time}] Hello.", cuts: time)
  choose_rate(tab, rate)
  expect tab.texts(css(".unused-time")) == ["[{time}]"]
  expect problems(tab) == [
    "This time isn't used, since {reason}. [{time}]",
    "“{time}” in the cuts is left out, since {reason}.",
  ]
}
