# Subtitle Script Editor

Type dialogue with a few times, and list the frames where the picture cuts, or open the reel's EDL. The page divides the speech into two-line subtitles at natural phrases, shares out the time by length, and snaps their boundaries to the cuts. It plays them over a blank frame while the cursor follows, underlines what's too fast to read, and copies the list out as SRT, WebVTT or timecodes. There's no server, and your work stays in the browser.

It's written in Stet, whose pages are experimental. It has only been tried in Chromium.

    stet run --watch    # serves it, and prints its address
    stet test           # needs Node 22.15 or later, and Chromium
    stet test --scripts # also times the built page
    stet prove
    stet release        # writes the site to site/dist

## Known limits

- **Overlapping speech loses a time.** If one speaker's start is before the other's end, one of the two is struck out, and its words are timed without it.
- **"Too brief" has no number.** A long, fast passage says it too, if whole speeches would have to go.
- **Breaks are chosen without regard to time.** Two short speeches can be too brief apart when they'd fit in one subtitle. No break is forced at a cut, and Checks lists each cut that's still crossed.
- **A gap can be short though the passage has room.** Starts never move for it, so a subtitle can give only its own spare frames. One at an easy pace has about a quarter of its reading time to spare, which may be less than a wide gap.
- **A time on a line of its own starts the next words,** even if it was meant as an end.
- **Other punctuation after a time begins the next words,** and can be a subtitle by itself, with no caution. That's so for a dash or `。`, for a mark with a space before it (`home [96] .`), for one that runs into a word or a time (`[48]...and`), and after a time that has no word straight before it on its line. Type it before the time.
- **Languages without capitals or spaces need help.** Their speakers need Latin names, and Chinese or Japanese needs bars or spaces to be divided.
- **A colon with a digit on both sides is part of a time,** as in `AT 10:30 we left.` So `COP 2:10 minutes.` stays dialogue, name and all, with no caution. Put a space after the colon. Other names need none, as in `BO:10 minutes.`
- **The caution on a name goes by counting.** `OK: fine` gets none if another line starts with `OK:` too, and both lose that word. A real speaker who's named just once gets one, as the sample's RADIO does.
- **The cautions on mistyped marks go by a word's first and last characters.** `dr. voss:`, `Voss:Sit`, `[O:05]`, `Now.[1m30]`, `go// check` and a full-width colon get none. Dialogue such as `[3 gunshots]`, `Listen:` or a French colon after a space gets one, as does a word with a colon in a language without capitals.
- **The caution on the cuts goes by digits.** `96,120` gets it even if two cuts were meant, until a space follows the comma. `1 200` gets none, and nor does `1,200s`, which is 1.2 seconds.
- **The page can't know an EDL's true rate.** An EDL doesn't give one, so it's read at the house style's. One made at 24 is taken at 25 without a word, and a non-drop one with no `FCM:` line can be taken as drop-frame. Set the rate first.
- **The page can't know which edits are invisible.** A join in the middle of a shot becomes a cut like any other, and a cut inside one event is missed. Mend those in Cuts.
- **An EDL's damaged event can be missed.** One that's cut off between the third word of its reel's name and its track can't be told from a remark that begins with a number, and is ignored. So is one with a transition that isn't known.

No caution changes how anything is read, and none can be dismissed.

## Writing a script

    [0:01] MARA: You kept the light on.
    TOMAS (quietly): Somebody had to. | Come in. [0:07]

| Type | For |
|-|-|
| `MARA:` | A speaker, in capitals at the start of a line, with any directions in parentheses. It isn't shown |
| `[0:05]` | A start before words, an end straight after them, or both between them |
| `\|`, or an empty line | A new subtitle here |
| `// Reel 2` | A line that's a note to yourself |

Closing punctuation can go after a time that's straight after a word: `home [96].` is read as `home. [96]`, and your text isn't rewritten. That's any run of `. , ; : ! ? … )` and quotation marks that touches the `]`, and has a space, a bar or the line's end after it.

A time or a cut can be a frame (`300`), seconds (`12.5s`), a clock time (`0:12.5`) or a timecode (`00:00:12:12`). A comma parts two cuts, unless it can be read as a decimal mark (`0:12,500` or `48,2s`). So `1,200` is two cuts, and a list with any comma like that gets one caution. Space plays, as does Ctrl+Enter while you're typing, and Help has the other keys. The top bar sets the frame rate, the start timecode and the limits, which begin at 24 frames a second, 17 characters a second, 42 to a line, 20 frames for the shortest subtitle, 12 for the farthest snap and no gap between subtitles.

## The gap between subtitles

"Gap between subtitles" in the house style is from 0 to 12 frames, and older projects open with 0. A subtitle goes out at least that many frames before the next comes in. The list, its characters a second, the timeline, the preview and the exports all have those frames.

The words are divided, timed and snapped as if there were no gap. Then the gap comes off the end of the earlier subtitle, which loses no more than it has to. So no start moves, a silence that's long enough stays as it is, and the last subtitle keeps its end.

Three rules come before the gap:

- **A typed end never moves.** A time between two words is an end as well as a start, so `Hi. [48] Bye.` has no gap. Begin a new line with the time, and it's only a start.
- **A subtitle that's long enough to read stays so.** It gives just the frames that it can spare.
- **A subtitle lasts at least a frame.** One that's too fast to read already gives all that the gap needs, down to that frame.

Where they leave less than the whole gap, Checks has one caution for the pair, which says how many frames are between them and why. Pressing it goes to the earlier subtitle's words.

## The reel's timecode

"Start timecode" in the house style is the timecode of frame 0. Blank means zero. If it isn't a timecode under 24 hours at this rate, Checks has a problem, and zero is used.

- Timecodes with frames are the reel's, whether they're typed, shown or in the timecode list. Their hours count on past 24.
- Frame numbers, seconds, clock times and clock labels count from frame 0, as do SRT and WebVTT.
- A timecode before the start isn't used, in the script or the cuts, and each is a problem in Checks.
- Changing the start or the rate never rewrites what's typed.

"29.97 drop-frame" is 29.97 in all but its timecodes, which skip the frame labels 00 and 01 as each minute begins, except every tenth minute. They're written `01:00:00;00`, and read with `;` or `:` between any of the four numbers, so `01;00;00;00` is the same. A skipped label can't be read, and nor can a semicolon at any other rate.

## Cuts from an EDL

Open a CMX 3600 edit list whose name ends in `.edl`, or drop it on the script or the cuts. Any other file that's dropped on the cuts is refused. It replaces the cuts and nothing else, and asks first if you have cuts of your own.

- An event is a line that begins with a number. Then come a reel, a track, a transition, perhaps a length, and four timecodes, of which the last two are the record in and out. The reel's name may have spaces, or be missing. Other lines are ignored.
- A picture event has the track `B`, or one with a `V`, and the transition `C`, `D`, or `W` with digits. Its record in and out become cuts, except any frame where a dissolve or a wipe begins. They're written into Cuts as timecodes, in order and once each.
- The picture under a key, `K B` or `KB`, counts as `C` does. The title itself, `K`, `K O` or `KO`, gives no cuts, and nor does sound.
- The whole file is refused if it has no picture event, or its first `FCM:` line disagrees with the rate about drop-frame. So it is if an event stops before its transition, or a picture event's record times are missing, backward or unreadable at this rate, and then the first such line is named.

Checks and the timeline name each cut as it's first written in Cuts. A label that has no room on the timeline is left off. A cut on frame 0 begins Shot 1.

## The rules

The rules that follow are proved, and hold whenever the code finishes without a panic. They're about the words, speakers, times and cuts that the page has found. Finding those in what you type is only tested, and so is drawing the result. So a speaker's name could be taken for dialogue, or a word for a time, without breaking any proof. REVIEWS.md has such cases. The files named here are in site/src/rules, where scene.stet joins the steps.

A *passage* is the words between two typed times, or before the first or after the last. A subtitle is *readable* if it lasts at least the shortest time and keeps to the reading speed, counting spaces but not the speakers' dashes. Otherwise it's *too fast*.

Words and lines:

- **Every word appears once, in order, as it was typed,** in the list and in each export. None is blank. Any closing punctuation that's found for it after a time is joined to it. The only other changes are the speakers' dashes, and WebVTT's escapes for `&`, `<` and `>` (script.stet, scene.stet, listing.stet, formats.stet).
- **A subtitle has one or two lines** (cards.stet).
- **Lines keep to the longest line, a bar or an empty line starts a subtitle, and two speakers never share a line** (promises.stet, script.stet). There are two exceptions. A subtitle of one word may be too long. And all three rules may give way in a subtitle that has fewer frames than words, which is always too fast (subtitles.stet). Lines are measured in characters, and not by how wide they're drawn.

Times:

- **Subtitles are on whole frames, last at least one, and never overlap** (promises.stet).
- **Typed anchors never move.** Each time either starts or ends a subtitle on its very frame, at the place where it was typed, or is set aside as conflicting or unreadable (script.stet, promises.stet).
- **If a passage has time for all its subtitles, each is readable** (promises.stet, timing.stet). That's with the breaks that were chosen, and other breaks might have needed less time.
- **An untimed boundary snaps only to a near cut, and only if the subtitles that it starts or ends are then readable.** If it can snap, it does, even away from a neighbor's typed time. Otherwise it stays where sharing the time in proportion puts it (track.stet, timing.stet). The gap is taken afterward, and may bring an end back from there.
- **Seconds and clock times go to the nearest frame.** The time that's worked out for SRT and WebVTT is within half a frame of the typed one, give or take half a millisecond (clock.stet).

The gap:

- **Each gap is whole, unless the earlier subtitle has no frame to give:** its end is typed, it has only one frame, or it's readable and one fewer would make it too fast (gaps.stet, track.stet).
- **Taking the gap moves only untyped ends, and no farther than it needs.** The last subtitle keeps its end, and taking a gap of 0 changes nothing (gaps.stet, track.stet).
- **A readable subtitle stays readable** (gaps.stet, track.stet). One that's too fast already gets faster, and may be left with a single frame.
- **Each pair that's closer than the gap has an entry in Checks** (checks.stet).

Reading speed:

- **A whole passage is underlined exactly when one of its subtitles is too fast.** The list marks just those subtitles (pace.stet, listing.stet).
- **Trimming the number that's shown makes the passage readable,** if its breaks stay put. The characters can come from any of its subtitles, so long as each that's trimmed still has enough to fill the shortest time (pace.stet, trimming.stet). The number leaves no room for the gap.

Timecodes and cuts:

- **At every rate and start, a frame's timecode reads back as that frame,** for the 100 hours that can be typed (timebase.stet). No two timecodes name the same frame, a later one names a later frame, and a typed one is shown with the same four numbers (timecodes.stet).
- **The start timecode is never added to the times in SRT or WebVTT** (formats.stet). Changing it still moves them if you've typed timecodes, since those then name other frames.
- **An EDL's cuts are the record ins and outs of the events that are taken for picture,** in order and once each, except where a dissolve or a wipe begins. If a line is found to be bad, the first such line is named and there are no cuts (edl.stet).
- **The cuts' labels fit the timeline and don't overlap,** going by their widths in characters. One is left off only if it has no room (stretch.stet).

These are only tested:

- Reading the script and the cuts: finding the words, speakers, times, bars and empty lines, which punctuation after a time closes which word, which characters are blank, and who says each word. Also the digits of a time, a cut or the start, where a semicolon is read, which timecodes drop-frame skips, and whether a time starts or ends its words.
- Reading an EDL: finding its events, their tracks and transitions and its `FCM:` line, which events are picture or bad, the other refusals, that the cuts reach the Cuts field, and that nothing else changes.
- Dividing and timing: which breaks are chosen, how lines are balanced, and which of several near cuts a boundary takes. Also that no more times are struck out than have to be, that cuts never make a readable script too fast, that the words after the last time have all the room they need, and that the gap has no part in any of this.
- Moving the start: that moving it and every timecode together leaves a whole script's subtitles as they were.
- The number to trim: that it isn't too high, that it's enough when a break moves, and when "too brief" is said in its place.
- Checks: that a time that's set aside is listed there, and every other check. For a short gap, what the caution says and where it goes, that there's just one, and that no other pair gets one.
- Exports: writing each subtitle's number and times.
- The page: passing your text and house style to the rules, and all that's drawn, including the preview and how its lines are fitted, the underline, the cuts' names and the shots' numbers.
- Speed: that however early an end is, opening, reloading and typing take at most three times as long as with the right one. That's timed on four long scripts.
- Saving, and asking before unsaved work is left.

## Where the brief was silent

- Times that contradict each other can't all hold. As few as possible are struck out and explained in Checks, and none is nudged.
- A passage is the words between two times. If an end is open, it runs up to the neighboring time, unless it needs under half of that room. Then it takes a quarter more than its reading time, and the rest is silence.
- A subtitle is gone on its out frame, and with a gap of 0 the next may come in on that same frame. A snap can part them too: an untyped end may go back from the next typed start to a cut, and an untyped start forward from the last typed end. An edge takes the nearest cut that it can, and stays if it's on one already.
- The gap never delays the later subtitle or undoes its snap, even where that would make room, as after a typed end. An end that the gap has moved doesn't snap again.
- The number to trim and the frames to add are what it takes to read a passage, and leave the gap out. So a passage that's only just mended can have cautions on its gaps.
- A subtitle that would run across a cut is divided there, if a phrase ends nearby and that helps. Any that still crosses one is listed in Checks.
- Any capitals before a colon at the start of a line are a name, even `NO! LISTEN TO ME:`. So each name that marks a speaker only once gets a caution, whatever its directions.
- A mistyped mark is shown as dialogue. Each shown word gets one caution if it begins with `[` and a digit, or begins with `//`, or ends in a colon and doesn't begin with a small letter or a digit.
- Two speakers share a subtitle, with a dash each, when one of them says very little.
- If the anchors leave fewer frames than subtitles, the passage becomes one subtitle, whatever its length, bars and speakers.
- The number to trim counts spaces, and allows for rounding at each break. It's then tried on the passage's longest words, and raised until it works. So it can be more than the fewest that would do. Other ways of trimming can still leave a few, if they move a break or shorten a subtitle that's short already, so it's recounted as you type. In a test of 300 English passages, one was still marked, and six would have done with five fewer.
- A passage says "too brief", with no number, if its subtitles are short already, or it has no time for one of them at all, or a whole speech would have to go.
- Seconds and clock times are real time, and are read as the nearest frame, or the later one in a tie. Saved projects are read that way too. The labels in the margin and on the timeline are real time, as SRT and WebVTT are. At 23.976 and plain 29.97 a timecode falls 3.6 seconds an hour behind the clock. Reading speed and lingering are counted in timecode's seconds.
- No time is read that's 100 hours or more after frame 0, whatever the start.
- An EDL's record times before the start don't refuse it. They're written into Cuts and counted, and Checks lists each, so setting the start afterward mends them. Its name may end in `.edl` in any case of letters, its lines may be indented or end in a lone CR, and an `FCM:` line that says neither `DROP` nor `NON` is ignored.
- The preview shows the export's lines, whole and inside the frame, if they keep to the longest line. A subtitle whose letters are too wide for that is drawn smaller, both lines alike, and no other is. One with a line that's too long is wrapped at the usual size.
- Timeline labels get their room from left to right. A cut whose label would run into the last one shown, or off the edge, keeps just its line.
- Any kind of space or control character is a space, in the script and in the cuts. One that's no-break or has no width ties the text on both sides into one word, which is never broken. Invisible marks stay with their word, and alone they're nothing. U+2028 and U+2029 in the script become line feeds. So that it can be undone, a paste that has them is entered a line at a time, which took 5 seconds for 800 lines. Dragging such text in loses the undo history.
- If saved work can't be read, the page opens on the sample and says so. What's stored is left alone until the script is edited or replaced. Changes to the cuts or the house style aren't saved before then, and give way if another tab saves first.
- Leaving the page asks first while the latest change has failed to save, or is waiting like that. A phone's browser may not ask.
- New, the sample and a text file keep the house style. A saved project brings its own.
- Punctuation after a time goes to its word even if the time is struck out. It never makes a speaker, so `ANN [0:05]: Hi` shows `ANN:`, with a caution. A no-break space still ties it to a word that follows, as in a French `[48]« Non`.
- Words are broken only at spaces and bars. Phrases are found by English words, and otherwise by punctuation.
- Each key retimes the whole script. With 10,000 words that took about 0.2 seconds under the profiler, or 0.3 if every passage was too fast, and 0.45 if they were all one such passage. So a feature is best typed a reel at a time. A time that's far too early costs little more.

## The code

site/src/rules has the plain functions and their claims, site/src/state has the vars, and site/src/views draws them. The page tests are directly in site/src, and test/ has the script that times the built page.

It uses Stet's look, data table, panes, tabs, menus, dialogs, toasts, tooltips, shortcuts, file button and icons. These were left:

- `CodeField` doesn't wrap its lines and has one kind of mark, while dialogue needs wrapping, labels and a moving cursor.
- `Zoomable` scales a picture both ways, text and all, while the timeline only stretches time.
- `DropZone` takes pasted files too, and text from a word processor can come with a picture of itself.
