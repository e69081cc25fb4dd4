// All that the page works out from a script and its cuts. It's made in one call, so that the claims
// of each step are known to hold of what the next one is given.
import ./cards
import ./cuts { Cuts }
import ./listing { Entry }
import ./pace { Rush }
import ./script { Script }
import ./style { Style }
import ./subtitles { Subtitle }
import ./track

pub type Scene {
  pub readonly subtitles: List<Subtitle>,
  pub readonly entries: List<Entry>,
  pub readonly rushes: List<Rush>,
}
  claim pace.are_in_order(@rushes)

pub fn Scene.new(script: Script, cuts: Cuts, style: Style) -> Scene {
  claim result.subtitles == track.subtitle(script, cuts.frames, style)
  claim identical(result.entries, listing.entries(result.subtitles, script, cuts.frames, style))
  claim result.rushes == pace.rushes(result.subtitles, script, style)

  // The text that's shown and copied out has every word once, in order.
  claim listing.read_out(result.entries) == cards.spelled(script.words)

  subtitles = track.subtitle(script, cuts.frames, style)
  entries = listing.entries(subtitles, script, cuts.frames, style)
  rushes = pace.rushes(subtitles, script, style)
  Scene { subtitles, entries, rushes }
}
