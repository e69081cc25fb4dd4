// Where the playhead is, and whether it's moving.
import ../rules/playhead
import ../rules/stretch
import ./project

// A hidden tab gets no frames, and shouldn't leap ahead when it's shown again.
const longest_wait_ms = 500.0

pub var is_playing = false

// Whether the caret follows the playhead. While someone is writing, it's the other way round.
pub var leads_caret = false

// Until someone moves it, the playhead rests on the first subtitle.
var sought: Int? = none

pub live whole = stretch.whole(project.subtitles, project.cut_list.frames, project.rate)

pub live frame =
  (@sought else project.subtitles.first()?.start else 0).clamp(@whole.first, @whole.last)

pub live showing = playhead.showing_at(project.subtitles, @frame)

pub live spoken = @showing.map(index => {
  words = project.script.words
  words[playhead.word_at(project.subtitles[index], words, @frame)].span
})

task advance {
  run while @is_playing

  var last_time = await Window.next_frame()
  var frames_owed = 0.0
  while @frame < @whole.last {
    now = await Window.next_frame()
    frames_owed += min(now - last_time, longest_wait_ms) * F64(project.rate.per_second)
      / F64(project.rate.second_ms)
    last_time = now
    frames = frames_owed.floor().to_int() else panic("the wait between frames is finite")
    frames_owed -= F64(frames)
    @sought = @frame + frames
  }

  @is_playing = false
}

pub fn toggle() {
  if not @is_playing and @frame == @whole.last { seek(@whole.first) }
  @is_playing = not @is_playing
  @leads_caret = true
}

pub fn scrub_to(target: Int) {
  @is_playing = false
  seek(target)
}

pub fn seek(target: Int) {
  @sought = target.clamp(@whole.first, @whole.last)
  @leads_caret = true
}

// Stops, and leaves the caret to whoever is writing.
pub fn let_go() { (@is_playing, @leads_caret) = (false, false) }

pub fn reset() { (@is_playing, @leads_caret, @sought) = (false, true, none) }

pub fn follow_caret(caret: Int) {
  let_go()
  @sought =
    playhead.frame_at_caret(project.subtitles, project.script.words, project.script_text, caret)
}

pub fn to_previous() {
  now = @frame
  seek(project.subtitles.last_where(each => each.end <= now)?.start else @whole.first)
}

pub fn to_next() {
  now = @frame
  seek(project.subtitles.first_where(each => each.start > now)?.start else @whole.last)
}
