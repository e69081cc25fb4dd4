# Reviews

## 2027-01-08, of 822ec45

Three bugs were found, and none loses work or breaks a proved rule. `⏎` is a line feed, and spans are in frames. The house style is the page's first one, with no cuts, unless a case says otherwise.

### What was tried

All of it was on the built page, in Chromium.

- 1,200 random scripts with cuts, at all six rates, with a start timecode, gaps of 0 to 12 and the other limits at their extremes. Each SRT was read back by a separate checker, for the words, anchors, overlaps, line lengths, missed snaps and gaps, and Checks for its short gaps and fast passages. None was wrong.
- The gap beside typed ends, snaps and subtitles that are one frame too fast. Dialogue that resembles a time or a speaker, emoji, an input method, and times up to and past 100 hours.
- EDLs that are cut short, joined or have keys. Files that are damaged, in other encodings or opened twice. Damaged storage, two tabs, undo after replacing the script, typing during play, and a sorted list.
- 2,000 speeches with 2,000 cuts. A change took about 0.4 seconds, and 3.2 at worst, with a word of 5,000 letters in a passage that's too fast.

### Bugs, worst first

1. **A speaker's name is exported as dialogue if a digit follows its colon.**
   - Input: `[0] ANN: Ready?⏎BO:10 minutes.⏎ANN: Good. [96]`.
   - Right: `BO:` is a speaker, as it is in `BO:Ten minutes.` README.md says that any capitals before a colon at the start of a line are a name, that a name isn't shown, and that two speakers never share a line. `BO:10` isn't a time like `10:30`.
   - Seen: the SRT has the one line `Ready? BO:10 minutes. Good.`, and Checks is empty.
2. **Punctuation after an end time becomes a subtitle by itself.**
   - Input: `[0] I was at home [96].` A closing quote does the same, as in `[0] "I was at home [96]"⏎[120] Really?`.
   - Right: one subtitle, `I was at home.`, from 0 to 96, or at least a caution. The time is straight after the last word, so it's the speech's end, and a full stop alone is nothing to read.
   - Seen: `I was at home` from 0 to 96, and then `.` alone from 96 to 121. It's in the SRT, and Checks is empty. With more dialogue before the next time, the full stop takes its share: 35 frames in `[0] ANN: I was at home [96].⏎BO: Really?⏎ANN: Yes.⏎BO: Oh. [200]`.
3. **The preview shows a subtitle in capitals on three or four lines.**
   - Input: `[0] WE WERE DOWN BY THE HARBOR WHEN THE WHOLE WAREHOUSE WENT UP AND NOBODY CAME HOME. [144]`.
   - Right: the two lines that the list has, of 41 and 39 characters. SPEC.md asks for two-line subtitles on the screen, and both are within the limit of 42.
   - Seen: four lines, `WE WERE DOWN BY THE HARBOR WHEN`, `THE WHOLE`, `WAREHOUSE WENT UP AND NOBODY` and `CAME HOME.`, in windows 390, 1,400 and 1,920 wide, in Liberation Sans. The same words in small letters take two. The list has the right lines.

### For the owner to decide

Each of these was seen, and follows README.md or isn't ruled out by it, but could hurt.

The gap:

- **Should a subtitle that's barely too fast give the whole gap?** With a gap of 12, `[0] Where were you?⏎[22] I was at home.` keeps 0 to 22. With `[21]` it gets 0 to 9, at 40 characters a second, and Checks says only "Trim 1 character, or give it 1 more frame". With `[13]` it lasts one frame.
- **Should an untyped start move to make the gap?** With a gap of 2, `[0] Where were you? [48]⏎I was at home.` gets no gap, though nothing follows it. And `[0] Where were you? | I was at home. [60]` has its gap until the cut `22` is added, when the snap leaves none. Both get a caution.
- **Should an export mention short gaps?** `[0] Hi. [48] Bye. [96]` with a gap of 2 would fail the delivery sheet, but copying it says just "Copied 2 subtitles as SRT."

Words that are lost or added, with nothing in Checks:

- `OK: fine.⏎OK: go.` shows `fine. go.`
- `I love the [80s] so much.` loses `[80s]`, which is read as a time, and comes in at 1:18.
- A note that's ended by a vertical tab (U+000B), which some word processors use for a line break, hides the dialogue after it.
- `Voss:Sit down. [O:05] Now.[1m30] go// check` is shown just as it's typed.
- `I said <nothing> at all.` goes into the SRT as it is, where a player may take `<nothing>` for a tag.

Times and cuts that are wrong, with no warning about them:

- An EDL's key events (`K B` and `K`) are ignored, so the cut between two shots under a title is missed. So is the cut between two events whose reels are `TAPE 1` and `TAPE 2`.
- An EDL that's cut off inside its last timecode is accepted: `00:00:04:18` without its last digit gives the cut 00:00:04:01.
- An EDL's cuts are read at whatever rate is set, even if that's changed afterward.
- In Cuts, `1 200` is the frames 1 and 200, and `24,48,3s` is frame 24 and 48.3 seconds.
- In `[0] Hi there.⏎[0:03]⏎Bye now.`, the time starts the second line, and the first goes out at frame 25.

Overlapping speech is warned of, but can land far from its time. In `[0] ANN: Where were you? [60]⏎[50] BO: At home. [120]`, `[50]` is struck out, and BO comes in at 95 and not at 60.
