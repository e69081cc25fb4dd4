import ./helpers { Outcome }

const text = "[10] A: one two [90]\n[100] B: six [150]\n"
const words = Outcome(text).script.words
const track = Outcome(text).scene.subtitles

expect [9, 10, 89, 90, 100, 150].map(frame => showing_at(track, frame) else -1)
  == [-1, 0, 0, -1, 1, -1]

expect [10, 49, 50, 89].map(frame => word_at(track[0], words, frame)) == [0, 0, 1, 1]

test "the caret finds a word on its own line" {
  (caret, frame) = each((0, 10), (11, 10), (12, 50), (20, 50), (21, 100), (text.size, 100))
  expect frame_at_caret(track, words, text, caret) == frame
}

expect frame_at_caret([], [], "A:", 1) is none
