// Works out how the script's own text is drawn: its colors, its underlines and where it's divided.
import ./pace { Rush }
import ./scene { Scene }
import ./script { Script }
import ./subtitles { Subtitle }
import ./tokens { Span, Token }

// Words that are together on a line of the script, and in one subtitle.
pub data Speech {
  subtitle: Int,
  // Whether the page chose to divide the line just before them.
  is_after_break: Bool = false,
  is_rushed: Bool = false,
  // What to do about the rush that they end.
  label: Text? = none,
}

pub type Look = space | speech(Speech) | speaker(Int?) | time | unused_time | aside

pub data Piece { span: Span, look: Look }

// A line of the script, and the frame of its first word. Its pieces' spans count from its start.
pub data Row { span: Span, text: Text, pieces: List<Piece> = [], start: Int? = none }

pub fn rows(text: Str, script: Script, scene: Scene) -> List<Row> {
  used_times = Set.of(script.anchors.map(anchor => anchor.span))
  word_frames = scene.subtitles.flat_map(each => each.word_frames(script.words))
  var marked = tokens.line_spans(text).map(span => Row { span, text: span.text_in(text) })
  var line = 0, word = 0
  for token in script.tokens {
    while marked[line].span.to < token.span.to { line += 1 }
    if token.kind is :word {
      speech = speech_for(word, scene.subtitles, scene.rushes)
      marked[line].add_word(token.span, speech, word_frames[word])
      word += 1

      // Its punctuation looks the same, but doesn't repeat the label.
      if token.closing is some(span) {
        marked[line].add(span, :speech(Speech { ..speech, label: none }))
      }
    } else {
      marked[line].add(token.span, look_of_mark(token, script, used_times))
    }
  }

  for edit row in marked { row.finish() }

  marked
}

fn speech_for(word: Int, track: [Subtitle], rushes: [Rush]) -> Speech {
  proved require pace.are_in_order(rushes)
  claim result.is_rushed == pace.is_underlined(word, rushes)

  subtitle = track.partition_point(each => each.card.to <= word)
  if rushes.get(rushes.partition_point(each => each.to <= word)) is some(rush)
      and rush.from <= word {
    label = if word == rush.to - 1 { some(rush.label()) } else { none }
    return Speech { subtitle, is_rushed: true, label }
  }

  Speech { subtitle }
}

fn look_of_mark(token: Token, script: Script, used_times: Set<Span>) -> Look {
  match token.kind {
    :speaker(name) => :speaker(script.speakers.find(name.full))
    :time => if used_times.has(token.span) { :time } else { :unused_time }
    else => :aside
  }
}

fn Row.add_word(edit self, span: Span, speech: Speech, frame: Int) {
  @start = @start else frame
  if edit @pieces.last() is some(last)
      and edit last.look is :speech(earlier)
      and earlier.subtitle == speech.subtitle {
    earlier.label = speech.label
    last.span.to = span.to - @span.from
    return
  }

  is_after_break = @pieces.last()?.look is some(:speech(_))
  @add(span, :speech(Speech { ..speech, is_after_break }))
}

fn Row.add(edit self, span: Span, take look: Look) {
  @pieces.push(Piece {
    span: Span { from: span.from - @span.from, to: span.to - @span.from },
    look,
  })
}

// Puts the pieces in the order that they're typed, with the spaces between them. A word's closing
// punctuation was added with the word, ahead of the time that's between them.
fn Row.finish(edit self) {
  var added = replace(edit @pieces, [])
  added.sort_by(piece => piece.span.from)
  for piece in take added {
    @add_space_up_to(piece.span.from)
    @pieces.push(piece)
  }

  @add_space_up_to(@text.size)
}

fn Row.add_space_up_to(edit self, to: Int) {
  from = @pieces.last()?.span.to else 0
  if from < to {
    @pieces.push(Piece { span: Span { from, to }, look: :space })
  }
}
