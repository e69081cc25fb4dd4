# Subtitle Script Editor

This page turns typed dialogue into timed subtitles, for an assistant editor. You type the dialogue with a few times, and list the frames where the picture cuts. The page divides the speech into two-line subtitles at natural phrases, shares out the time by length, and snaps their boundaries to the cuts. It plays them over a blank frame while the cursor follows, underlines what's too fast to read, and copies the list out as SRT, WebVTT or timecodes. There's no server, and your work stays in the browser.

## Making subtitles

The page is written in Stet, whose pages are experimental, and it has only been tried in Chromium. With Stet and Node 22.15 or later installed, run this, and open the address that it prints:

    stet run --watch

The page opens on a sample. Press New, and type this in Script:

    [0:01] MARA: You kept the light on, all these years, with no ships coming.
    TOMAS (quietly): Somebody had to. [0:08]
    [0:09] MARA: Did you read my letters?
    TOMAS: Twice. [0:12]

Type this in Cuts, to say that new shots begin on those frames:

    150, 204

Press Copy SRT, and the clipboard has this:

    1
    00:00:01,000 --> 00:00:06,250
    You kept the light on,
    all these years, with no ships coming.

    2
    00:00:06,250 --> 00:00:08,000
    Somebody had to.

    3
    00:00:09,000 --> 00:00:12,000
    - Did you read my letters?
    - Twice.

The four typed times are kept. The first two subtitles would have met on frame 157, but they meet on the cut at 150, which is 6.25 seconds in.

Space plays the preview, as does Ctrl+Enter while you're typing, and Help has the other keys. The Checks tab lists problems and cautions, and pressing one goes to its cause. The house style, in the top bar, sets the frame rate, the start timecode and the limits. It begins at 24 frames a second, 17 characters a second, 42 to a line, 20 frames for the shortest subtitle, 12 for the farthest snap and no gap between subtitles.

## What is proved

A *passage* is the words between two typed times, or before the first or after the last. A subtitle is *readable* if it lasts at least the shortest time and keeps to the reading speed, counting spaces but not the speakers' dashes. Otherwise it's *too fast*.

These rules are proved, and hold whenever the code finishes without a panic. They're about the words, speakers, times and cuts that the page has found. Finding those is only tested, and so is drawing the result. So a name could be taken for dialogue, or a word for a time, without breaking any proof. The files named here are in site/src/rules.

- **Every word appears once, in order, as it was typed,** in the list and in each export, and none is blank. The only changes are that closing punctuation found after a time joins its word, two speakers get dashes, and WebVTT escapes `&`, `<` and `>` (script.stet, scene.stet, listing.stet, formats.stet).
- **A subtitle has one or two lines** (cards.stet).
- **Lines keep to the longest line, a bar or an empty line starts a subtitle, and two speakers never share a line** (promises.stet, script.stet). Lines are measured in characters, and a subtitle of one word may be too long. All three rules may give way in a subtitle that has fewer frames than words, which is always too fast (subtitles.stet).
- **Subtitles are on whole frames, last at least one, and never overlap** (promises.stet).
- **Typed times never move.** Each starts or ends a subtitle on its very frame, at the place where it was typed, or is set aside as conflicting or unreadable (script.stet, promises.stet).
- **If a passage has time for all its subtitles, each is readable** (promises.stet, timing.stet). That's with the breaks that were chosen, and other breaks might have needed less time.
- **An untimed boundary snaps only to a near cut, and only if the subtitles that it starts or ends are then readable.** If it can snap, it does. Otherwise it stays where sharing the time in proportion puts it. This is before the gap is taken (track.stet, timing.stet).
- **The gap keeps the four numbered rules in [its section](#the-gap-between-subtitles)** (gaps.stet, track.stet, checks.stet).
- **A whole passage is underlined exactly when one of its subtitles is too fast,** and the list marks just those subtitles (pace.stet, listing.stet).
- **Trimming the number that's shown makes the passage readable,** if its breaks stay put. The characters can come from any of its subtitles, so long as each that's trimmed still has enough to fill the shortest time (pace.stet, trimming.stet).
- **Seconds and clock times go to the nearest frame.** The time that's worked out for SRT and WebVTT is within half a frame of the typed one, give or take half a millisecond (clock.stet).
- **At every rate and start, a frame's timecode reads back as that frame,** for the 100 hours that can be typed (timebase.stet). No two timecodes name the same frame, a later one names a later frame, and a typed one is shown with the same four numbers (timecodes.stet).
- **The start timecode is never added to the times in SRT or WebVTT** (formats.stet).
- **An EDL's cuts are the record ins and outs of the events that are taken for picture,** in order and once each, except where a dissolve or a wipe begins. If any line is found to be bad, the first is named and there are no cuts (edl.stet).
- **The cuts' labels fit the timeline and don't overlap,** going by their widths in characters. One is left off only if it has no room (stretch.stet).

## What is only tested

- Reading the script and the cuts is only tested. That covers finding the words, speakers, times, bars and empty lines, which characters are blank, who says each word, which punctuation closes which word, and whether a time starts or ends its words. It also covers the digits of a time, a cut or the start, where a semicolon is read, and which timecodes drop-frame skips.
- So is reading an EDL: its events, tracks, transitions and `FCM:` line, which events are picture or bad, the other refusals, and that its cuts reach the Cuts field and change nothing else.
- Tests check which breaks are chosen, how lines are balanced, and which of several near cuts a boundary takes. They check that no more times are struck out than have to be, that cuts never make a readable script too fast, that the words after the last time have all the room they need, and that the gap has no part in any of this.
- Tests check that moving the start and every timecode together leaves the subtitles as they were.
- Tests check that the number to trim isn't too high, that it's enough when a break moves, and when "too brief" is said in its place.
- All of Checks is only tested, apart from a short gap having an entry. That includes listing a time that's set aside, what a short gap's caution says and where it goes, and that only such a pair gets one, and just one.
- The page itself is only tested: passing your text and house style to the rules, all that's drawn, each subtitle's number and times in an export, saving, and asking before unsaved work is left.
- However early an end is, opening, reloading and typing take at most three times as long as with the right one. That's timed on four long scripts.

## The other rules and limits

### Writing a script

| Type | For |
|-|-|
| `MARA:` | A speaker, who isn't shown |
| `[0:05]` | A start before words, an end straight after them, or both between them |
| `\|`, or an empty line | A new subtitle here |
| `// Reel 2` | A line that's a note to yourself |

- A speaker is any capitals before a colon at the start of a line, with any directions in parentheses. Even `NO! LISTEN TO ME:` is one. The colon needs no space after it, as in `BO:10 minutes.`
- A time on a line of its own starts the next words, even if it was meant as an end.
- Closing punctuation can go after a time that's straight after a word, so `home [96].` is read as `home. [96]`, even if the time is struck out. Your text isn't rewritten. This is so for any run of `. , ; : ! ? … )` and quotation marks that touches the `]`, and has a space, a bar or the line's end after it. It never makes a speaker, so `ANN [0:05]: Hi` shows `ANN:`, with a caution.
- Any kind of space or control character is a space, in the script and in the cuts. One that's no-break or has no width ties the text on both sides into one word, which is never broken. It even ties punctuation after a time to the next word, as in a French `[48]« Non`. Invisible marks stay with their word, and alone they're nothing. U+2028 and U+2029 in the script become line feeds.

Some text isn't read as you might expect:

- Other punctuation after a time begins the next words, and can be a subtitle by itself, with no caution. That's so for a dash or `。`, for a mark with a space before it (`home [96] .`), for one that runs into a word or a time (`[48]...and`), and after a time that has no word straight before it on its line. Type it before the time.
- A colon with a digit on both sides is part of a time, as in `AT 10:30 we left.` So `COP 2:10 minutes.` stays dialogue, with no caution, until a space follows the colon.
- `(O.S.) ANN:` is another speaker than `ANN:`. `Speaker 1:`, a name on its own line and typed dashes are dialogue, with no caution. In a language without capitals, speakers need Latin names.
- `[80s]` is a time, and a note runs past a vertical tab. Tags such as `<i>` count as characters, and go into SRT as typed.

### Cautions on what's typed

No caution changes how anything is read, and none can be dismissed.

- A name that marks a speaker only once gets a caution, whatever its directions. A real speaker can get one, as the sample's RADIO does. `OK: fine` gets none if another line starts with `OK:` too, and both lose that word.
- A mistyped mark is shown as dialogue. Each shown word gets one caution if it begins with `[` and a digit, or begins with `//`, or ends in a colon and doesn't begin with a small letter or a digit. So `dr. voss:`, `Voss:Sit`, `[O:05]`, `Now.[1m30]`, `go// check` and a full-width colon get none. `[3 gunshots]`, `Listen:` and a French colon after a space get one, as does a word with a colon in a language without capitals.
- The cuts get one caution if any comma between two of them could group digits, as in `1,200`. `96,120` gets it even if two cuts were meant, until a space follows the comma. `1 200` gets none, and nor does `1,200s`, which is 1.2 seconds.

### Times and timecodes

- A time or a cut can be a frame (`300`), seconds (`12.5s`), a clock time (`0:12.5`) or a timecode (`00:00:12:12`). None is read that's 100 hours or more after frame 0. A comma parts two cuts, unless it can be read as a decimal mark (`0:12,500` or `48,2s`).
- Seconds and clock times are real time, in saved projects too, and a tie goes to the later frame. SRT, WebVTT and the clock labels in the margin and on the timeline are real time as well. All of these count from frame 0, as frame numbers do.
- Timecodes are the reel's, whether they're typed, shown or in the timecode list, and their hours count on past 24. At 23.976 and plain 29.97 they fall 3.6 seconds an hour behind the clock. Reading speed and lingering are counted in timecode's seconds.
- "Start timecode" is the timecode of frame 0, and blank means zero. If it isn't a timecode under 24 hours at this rate, Checks has a problem, and zero is used. A timecode before the start isn't used, in the script or the cuts, and each is a problem in Checks.
- Changing the start or the rate never rewrites what's typed. So with another start, typed timecodes name other frames, and move in SRT and WebVTT.
- "29.97 drop-frame" is 29.97 in all but its timecodes, which skip the frame labels 00 and 01 as each minute begins, except every tenth minute. They're written `01:00:00;00`, and read with `;` or `:` between any of the four numbers. A skipped label can't be read, and nor can a semicolon at any other rate.
- When times contradict each other, as few as possible are struck out and explained in Checks. So overlapping speech loses a time: if one speaker's start is before the other's end, one of the two is struck out, and its words are timed without it.

### Dividing and timing

- Words are broken only at spaces and bars, so Chinese or Japanese needs those typed. Phrases are found by English words, and otherwise by punctuation. Sentence ends are missed after German closing quotes, and at Hindi and Urdu full stops. A subtitle can end inside `. . .`, or between initials.
- Two speakers share a subtitle, with a dash each, when one of them says very little.
- Breaks are chosen without regard to time, so two short speeches can be too brief apart when they'd fit in one subtitle. But if a passage has fewer frames than subtitles, it becomes one subtitle, whatever its length, bars and speakers.
- A subtitle that would run across a cut is divided there, if a phrase ends nearby and that helps. No break is forced, and Checks lists each cut that's still crossed.
- A passage with an open end runs up to the neighboring time, unless it needs under half of that room. Then it takes a quarter more than its reading time, and the rest is silence.
- A boundary takes the nearest cut that it can, and stays if it's on one already. It snaps even away from a neighbor's typed time, so an untyped end may go back from the next typed start, and an untyped start forward from the last typed end.

### The gap between subtitles

"Gap between subtitles" is from 0 to 12 frames, and older projects open with 0. A subtitle is gone on its out frame, so with 0 the next may come in on that same frame. The list, its characters a second, the timeline, the preview and the exports all have the gap.

The words are divided, timed and snapped as if there were no gap, and then these rules apply:

1. The gap comes off the end of the earlier subtitle, which loses no more than it has to. So no start moves, a silence that's long enough stays as it is, the last subtitle keeps its end, and a gap of 0 changes nothing.
2. A typed end never moves, a readable subtitle stays readable, and every subtitle keeps at least a frame. One that's too fast already can get faster, down to that frame.
3. Each gap is whole, unless the earlier subtitle can't give another frame without breaking rule 2.
4. Each pair that's closer than the gap has an entry in Checks.

That entry is one caution, which says how many frames are between them and why, and goes to the earlier subtitle's words. A time between two words is an end as well as a start, so `Hi. [48] Bye.` has no gap. Begin a new line with the time, and it's only a start.

A gap can be short though the passage has room, since the later subtitle is never delayed or taken off its cut. A subtitle at an easy pace has only about a quarter of its reading time to spare. An end that the gap has moved doesn't snap again. The number to trim and the frames to add leave the gap out, so a passage that's only just mended can have cautions on its gaps.

### Passages that are too fast

- Checks gives the characters to trim and the frames to add. The frames to add can be too few.
- The number to trim counts spaces, and allows for rounding at each break. It's then tried on the passage's longest words, and raised until it works, so it can be more than the fewest that would do. Other ways of trimming can still leave a few, if they move a break or shorten a subtitle that's short already, so it's recounted as you type. In a test of 300 English passages, one was still marked, and six would have done with five fewer.
- A passage says "too brief", with no number to trim, if its subtitles are short already, or it has no time for one of them at all, or a whole speech would have to go. So a long, fast passage can say it too.

### Cuts from an EDL

Open a CMX 3600 edit list whose name ends in `.edl`, in any case of letters, or drop it on the script or the cuts. It replaces the cuts and nothing else, and asks first if you have cuts of your own. Set the rate first. An EDL doesn't give one, so one made at 24 is taken at 25 without a word, and a non-drop one with no `FCM:` line can be taken as drop-frame.

- An event is a line that begins with a number. Then come a reel, a track, a transition, perhaps a length, and four timecodes, of which the last two are the record in and out. The reel's name may have spaces, or be missing. Other lines are ignored, and any line may be indented or end in a lone CR.
- A picture event has the track `B`, or one with a `V`, and the transition `C`, `D`, or `W` with digits. The picture under a key, `K B` or `KB`, counts as `C` does. The title itself, `K`, `K O` or `KO`, gives no cuts, and nor does sound.
- The cuts are written into Cuts as timecodes. Any that are before the start don't refuse the file. They're written and counted, and Checks lists each, so setting the start afterward mends them.
- The whole file is refused if it has no picture event, or its first `FCM:` line disagrees with the rate about drop-frame. One that says neither `DROP` nor `NON` is ignored. The file is also refused if an event stops before its transition, or a picture event's record times are missing, backward or unreadable at this rate.
- The page can't know which edits are invisible. A join in the middle of a shot becomes a cut, and a cut inside one event is missed. Mend those in Cuts.
- Damage can be missed. An event is ignored if its transition isn't known, or if it's cut off between the third word of its reel's name and its track. An EDL that's cut off inside its last timecode is accepted. A remark such as `2 shots from camera B` refuses the file.

### The preview, the timeline and the list

- The preview shows the export's lines, whole and inside the frame, if they keep to the longest line. A subtitle whose letters are too wide for that is drawn smaller, both lines alike, and no other is. One with a line that's too long is wrapped at the usual size.
- Checks and the timeline name each cut as it's first written in Cuts. The timeline's labels get their room from left to right, and a cut whose label has none keeps just its line. A cut on frame 0 begins Shot 1.
- The list can wrap wide lines, and hides its too-fast mark in a narrow window.

### Saving and opening

- New, the sample and a text file keep the house style, and a saved project brings its own.
- An SRT opens as dialogue, and only the first of several dropped files is used. A file that's dropped on the cuts is refused unless it's an EDL.
- If saved work can't be read, the page opens on the sample and says so. What's stored is left alone until the script is edited or replaced. Changes to the cuts or the house style aren't saved before then, and give way if another tab saves first.
- Leaving the page asks first while the latest change has failed to save, or is waiting like that. A phone's browser may not ask.

### Speed

- Each key retimes the whole script, so a feature is best typed a reel at a time. With 10,000 words a key took about 0.2 seconds under the profiler, or 0.3 if every passage was too fast, and 0.45 if they were all one such passage.
- A paste that has U+2028 or U+2029 is entered a line at a time, so that it can be undone, which took 5 seconds for 800 lines. Dragging such text in loses the undo history.

## The code

    stet test           # needs Chromium
    stet test --scripts # also times the built page
    stet prove
    stet release        # writes the site to site/dist

site/src/rules has the plain functions and their claims, site/src/state has the vars, and site/src/views draws them. Start at rules/scene.stet, which joins the steps. In the code, a typed time is an *anchor*, all the subtitles are the *track*, and one passage's are its *part*. Spec functions and the tests' slow models are kept apart from the code that they check, however alike they look.

Each rule's tests are beside it, the page's tests are directly in site/src, and each of those folders has a helpers.tests. test/ has the script that times the built page.

The page uses Stet's look, data table, panes, tabs, menus, dialogs, toasts, tooltips, shortcuts, file button and icons. These were left:

- `CodeField` doesn't wrap its lines and has one kind of mark, while dialogue needs wrapping, labels and a moving cursor.
- `Zoomable` scales a picture both ways, text and all, while the timeline only stretches time.
- `DropZone` takes pasted files too, and text from a word processor can come with a picture of itself.
