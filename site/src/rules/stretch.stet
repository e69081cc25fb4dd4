// Lays out a stretch of frames for the timeline: all that can be played, where a frame falls, the
// ruler's marks, and which labels have room.
import ./clock { Rate }
import ./subtitles { Subtitle }

pub data Stretch { first: Int, last: Int } where first < last

// How far along the stretch a frame is. It's outside 0 to 100 for a frame that's outside it.
pub fn Stretch.percent(self, frame: Int) -> F64 {
  100.0 * F64(frame - @first) / F64(@last - @first)
}

// The frames of a ruler's marks, from the last one that isn't after the stretch's start.
pub fn Stretch.marks(self, seconds_apart: Int, rate: Rate) -> List<Int> {
  (first, last) = (rate.second_at(@first) / seconds_apart, rate.second_at(@last) / seconds_apart)
  List.filled_by(last - first + 1, i => rate.frame_at((first + i) * seconds_apart * 1000))
}

// Text that begins at a frame, and is `width` characters wide.
pub data Label { frame: Int, width: Int }

// Whether a label ends by this frame, when the stretch is drawn `columns` characters wide.
fn Stretch.has_room(self, label: Label, up_to: Int, columns: Int) -> Bool {
  label.width * (@last - @first) <= (up_to - label.frame) * columns
}

// The labels to draw, which get their room in turn.
pub fn Stretch.with_room(self, labels: [Label], columns: Int) -> List<Label> {
  // Each is whole, and ends before the next begins.
  claim every label in result {
    labels.has(label) and label.frame >= @first and @has_room(label, @last, columns)
  }

  claim every i in 1..result.size { @has_room(result[i - 1], result[i].frame, columns) }

  // One is left off only for the edge, or for an earlier one that's drawn.
  claim if every i, label in labels {
    every j in 0..i { labels[j].frame <= label.frame }
  } {
    every label in labels {
      result.has(label)
        or label.frame < @first
        or not @has_room(label, @last, columns)
        or any other in result {
          other.frame <= label.frame and not @has_room(other, label.frame, columns)
        }
    }
  }

  var drawn = List<Label>()
  for label in labels {
    if label.frame < @first or not @has_room(label, @last, columns) { continue }
    if drawn.last() is some(last) and not @has_room(last, label.frame, columns) { continue }
    drawn.push(label)
  }

  drawn
}

// From zero to a second after the last subtitle or cut. A long empty lead is left off, since a reel
// often begins at 01:00:00:00.
pub fn whole(track: [Subtitle], cuts: [Int], rate: Rate) -> Stretch {
  ends = [track.first()?.start, track.last()?.end, cuts.min(), cuts.max()].filter_map(end => end)
  (first, last) = (ends.min() else 0, ends.max() else 0)
  second = rate.per_second
  Stretch { first: if first > 30 * second { first - second } else { 0 }, last: last + second }
}
