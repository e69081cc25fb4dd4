# Subtitle Script Editor

Type dialogue with a few times, and list the frames where the picture cuts. The page divides the speech into two-line subtitles at natural phrases, shares out the time by length, and snaps their boundaries to the cuts. It plays them over a blank frame while the cursor follows, underlines what's too fast to read, and copies the list out as SRT, WebVTT or timecodes. There's no server, and your work stays in the browser.

It's written in Stet, whose pages are experimental. It has only been tried in Chromium.

    stet run --watch    # serves it, and prints its address
    stet test           # needs Node 22.15 or later, and Chromium
    stet prove
    stet release        # writes the site to site/dist

## Writing a script

    [0:01] MARA: You kept the light on.
    TOMAS (quietly): Somebody had to. | Come in. [0:07]

| Type | For |
|-|-|
| `MARA:` | A speaker, in capitals at the start of a line. It isn't shown |
| `[0:05]` | A start before words, an end straight after them, or both between them |
| `\|`, or an empty line | A new subtitle here |
| `// Reel 2` | A line that's a note to yourself |

A time or a cut can be a frame (`300`), seconds (`12.5s`), a clock time (`0:12.5`) or a timecode (`00:00:12:12`). Space plays, as does Ctrl+Enter while you're typing, and Help has the other keys. The top bar sets the frame rate and the limits, which start at 24 frames a second, 17 characters a second, 42 to a line, 20 frames for the shortest subtitle and 12 for the farthest snap.

## The rules

These are proved, from the script's words and times once they've been read. They hold whenever the code finishes without a panic.

- **Subtitles are on whole frames, last at least one, and never overlap** (rules/track.stet).
- **Every word belongs to just one subtitle, in order** (rules/track.stet).
- **Typed anchors never move.** Each one that's used starts or ends a subtitle on its very frame (rules/track.stet). All are used, unless some contradict each other, lack the words that they'd start or end, or leave no frame for the words before them (rules/anchors.stet).
- **A boundary snaps only to a near cut, and only if both neighbors then have the frames that they need.** None is left that could have snapped (rules/snapping.stet).
- **No subtitle gets less than it needs while its passage has time for them all** (rules/passages.stet).

For the last two, the frames that a number of characters needs are proved to match the limits (rules/style.stet). Counting each subtitle's characters, and passing on its need and the cuts, are only tested.

Everything else is only tested: reading the text, turning a subtitle's words back into its lines, where the breaks fall, the length of lines, shares being in proportion, the number to trim, the checks, the exports and all that the page draws.

## Where the brief was silent

- Times that contradict each other can't all hold. As few as possible are struck out and explained in Checks, and none is nudged.
- A passage is the words between two times. If an end is open, it runs up to the neighboring time, unless it needs under half of that room. Then it takes a quarter more than its reading time, and the rest is silence.
- A subtitle is gone on its out frame, and the next may come in on that same frame. No gap is added. An edge that meets a neighbor's typed time doesn't snap.
- A subtitle that would run across a cut is divided there, if a phrase ends nearby and that helps. Any that still crosses one is listed in Checks.
- Two speakers share a subtitle, with a dash each, when one of them says very little.
- A line is too long only if it's one long word, or if the anchors leave fewer frames than subtitles. Then the passage becomes one subtitle.
- The number to trim counts spaces, and supposes that you shorten the passage's longest subtitles. Trimming elsewhere, or enough to move a break, can take a few more or fewer, so it's recounted as you type. Lines that are short already say "too brief".
- A fraction of a second is read as the nearest frame. At 23.976 and 29.97, every typed time is non-drop timecode, while SRT and WebVTT get real time.
- Words are broken only at spaces and bars. Phrases are found by English words, and otherwise by punctuation.
- Each key retimes the whole script. With 10,000 words that took about a fifth of a second under the profiler, so a feature is best typed a reel at a time.

## The code

site/src/rules has the plain functions and their claims, site/src/state has the vars, and site/src/views draws them. The page tests are directly in site/src.

It uses Stet's look, data table, panes, tabs, menus, dialogs, toasts, tooltips, shortcuts, file button and icons. These were left:

- `CodeField` doesn't wrap its lines and has one kind of mark, while dialogue needs wrapping, labels and a moving cursor.
- `Zoomable` scales a picture both ways, text and all, while the timeline only stretches time.
- `DropZone` takes pasted files too, and text from a word processor can come with a picture of itself.
