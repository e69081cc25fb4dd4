# Reviews

## 2027-01-08, of 822ec45

Three bugs were found, and none loses work or breaks a proved rule. `⏎` is a line feed, and spans are in frames. The house style is the page's first one, with no cuts, unless a case says otherwise.

### What was tried

All of it was on the built page, in Chromium.

- 1,200 random scripts with cuts, at all six rates, with a start timecode, gaps of 0 to 12 and the other limits at their extremes. Each SRT was read back by a separate checker, for the words, anchors, overlaps, line lengths, missed snaps and gaps, and Checks for its short gaps and fast passages. None was wrong.
- The gap beside typed ends, snaps and subtitles that are one frame too fast. Dialogue that resembles a time or a speaker, emoji, an input method, and times up to and past 100 hours.
- EDLs that are cut short, joined or have keys. Files that are damaged, in other encodings or opened twice. Damaged storage, two tabs, undo after replacing the script, typing during play, and a sorted list.
- 2,000 speeches with 2,000 cuts. A change took about 0.4 seconds, and 3.2 at worst, with a word of 5,000 letters in a passage that's too fast.

### Bugs, worst first

1. **A speaker's name is exported as dialogue if a digit follows its colon.**
   - Input: `[0] ANN: Ready?⏎BO:10 minutes.⏎ANN: Good. [96]`.
   - Right: `BO:` is a speaker, as it is in `BO:Ten minutes.` README.md says that any capitals before a colon at the start of a line are a name, that a name isn't shown, and that two speakers never share a line. `BO:10` isn't a time like `10:30`.
   - Seen: the SRT has the one line `Ready? BO:10 minutes. Good.`, and Checks is empty.
2. **Punctuation after an end time becomes a subtitle by itself.**
   - Input: `[0] I was at home [96].` A closing quote does the same, as in `[0] "I was at home [96]"⏎[120] Really?`.
   - Right: one subtitle, `I was at home.`, from 0 to 96, or at least a caution. The time is straight after the last word, so it's the speech's end, and a full stop alone is nothing to read.
   - Seen: `I was at home` from 0 to 96, and then `.` alone from 96 to 121. It's in the SRT, and Checks is empty. With more dialogue before the next time, the full stop takes its share: 35 frames in `[0] ANN: I was at home [96].⏎BO: Really?⏎ANN: Yes.⏎BO: Oh. [200]`.
3. **The preview shows a subtitle in capitals on three or four lines.**
   - Input: `[0] WE WERE DOWN BY THE HARBOR WHEN THE WHOLE WAREHOUSE WENT UP AND NOBODY CAME HOME. [144]`.
   - Right: the two lines that the list has, of 41 and 39 characters. SPEC.md asks for two-line subtitles on the screen, and both are within the limit of 42.
   - Seen: four lines, `WE WERE DOWN BY THE HARBOR WHEN`, `THE WHOLE`, `WAREHOUSE WENT UP AND NOBODY` and `CAME HOME.`, in windows 390, 1,400 and 1,920 wide, in Liberation Sans. The same words in small letters take two. The list has the right lines.

### For the owner to decide

Each of these was seen, and follows README.md or isn't ruled out by it, but could hurt.

The gap:

- **Should a subtitle that's barely too fast give the whole gap?** With a gap of 12, `[0] Where were you?⏎[22] I was at home.` keeps 0 to 22. With `[21]` it gets 0 to 9, at 40 characters a second, and Checks says only "Trim 1 character, or give it 1 more frame". With `[13]` it lasts one frame.
- **Should an untyped start move to make the gap?** With a gap of 2, `[0] Where were you? [48]⏎I was at home.` gets no gap, though nothing follows it. And `[0] Where were you? | I was at home. [60]` has its gap until the cut `22` is added, when the snap leaves none. Both get a caution.
- **Should an export mention short gaps?** `[0] Hi. [48] Bye. [96]` with a gap of 2 would fail the delivery sheet, but copying it says just "Copied 2 subtitles as SRT."

Words that are lost or added, with nothing in Checks:

- `OK: fine.⏎OK: go.` shows `fine. go.`
- `I love the [80s] so much.` loses `[80s]`, which is read as a time, and comes in at 1:18.
- A note that's ended by a vertical tab (U+000B), which some word processors use for a line break, hides the dialogue after it.
- `Voss:Sit down. [O:05] Now.[1m30] go// check` is shown just as it's typed.
- `I said <nothing> at all.` goes into the SRT as it is, where a player may take `<nothing>` for a tag.

Times and cuts that are wrong, with no warning about them:

- An EDL's key events (`K B` and `K`) are ignored, so the cut between two shots under a title is missed. So is the cut between two events whose reels are `TAPE 1` and `TAPE 2`.
- An EDL that's cut off inside its last timecode is accepted: `00:00:04:18` without its last digit gives the cut 00:00:04:01.
- An EDL's cuts are read at whatever rate is set, even if that's changed afterward.
- In Cuts, `1 200` is the frames 1 and 200, and `24,48,3s` is frame 24 and 48.3 seconds.
- In `[0] Hi there.⏎[0:03]⏎Bye now.`, the time starts the second line, and the first goes out at frame 25.

Overlapping speech is warned of, but can land far from its time. In `[0] ANN: Where were you? [60]⏎[50] BO: At home. [120]`, `[50]` is struck out, and BO comes in at 95 and not at 60.

## 2027-01-08, a second review, of 58a5843

The code is the same as in the review above, so its three bugs are still open. This one looked elsewhere, and found five more. The first freezes the page. None loses work or breaks a proved rule. The notation and the house style are as above.

### What was tried

All of it was on the built page, in Chromium.

- Features of up to 2,000 speeches, with an end time that's far too early.
- Where subtitles break in German, French, Hindi and Urdu, and around initials and ellipses. Transcripts and screenplays as they'd be pasted.
- Adding the frames that Checks asks for, in 645 random passages that were too fast. It mended all but one.
- Two runs of 2,500 random clicks, keys and edits. Nothing panicked, and the typed, drawn and stored scripts agreed each time they were compared. In 800 scripts of mixed alphabets, the drawn text was as tall as the field's own, but for a harmless extra line after a last form feed.
- Fast typing in a long script with a second tab open, a reload straight after typing, Back to a page that another tab had changed, full storage, dragged text, all four downloads, the keys, playing speed, scrubbing, zooming, resizing, and long lists. Nothing was lost.

### Bugs, worst first

1. **An end time that's too early freezes a long script for most of a minute, at each key and on reload.**
   - Input: `[0] `, then 2,000 lines that alternate between `ANN: Where were you on the night of the storm?` and `BO: I was at home with my mother and the dog.`, then ` [1:20:00]`. The cuts are 72, 144 and so on, 1,600 in all. Press Backspace three times before the last bracket, which leaves `[1:20]`. Someone who means an hour and twenty minutes could also type that.
   - Right: the passage is marked as too fast in a second or so, and the time can be mended. The first two Backspaces take 0.2 to 0.8 seconds, and README.md gives 0.45 for 10,000 words in one passage that's too fast.
   - Seen: the third Backspace froze the page for 40 seconds, and for 63 in another run. One more letter in the dialogue took 54. The script is saved that way, so a reload took 40 as well. With no cuts, a key takes 2 to 3 seconds. With 1,500 lines and `[1:00]` a change took 26 seconds, and with 1,000 and `[0:40]` it took 7.
2. **Sentence ends are missed in German, Hindi and Urdu, so subtitles break in the middle of a phrase.**
   - Input: `[0] Er sagte zu mir: „Ich komme heute nicht mehr nach Hause.“ Dann ging er die lange Straße zum Hafen hinunter ohne ein Wort. [240]`.
   - Right: the second subtitle begins at `Dann`, as it does if the quotes are `"`. SPEC.md asks for natural phrases, and README.md says that other languages go by punctuation.
   - Seen: the first ends with `„Ich komme heute nicht`, and the second begins `mehr nach Hause.“ Dann ging er`. `»…«` does the same.
   - The ordinary full stops of Hindi (`।`) and Urdu (`۔`) are missed too. `[0] मैं कल रात बहुत देर से घर वापस आया था और सब लोग सो चुके थे। तुम उस समय कहाँ थे और तुमने मुझे एक बार भी फ़ोन क्यों नहीं किया। मुझे सच बताओ। [300]` breaks after its sixth word, and puts all the rest in one subtitle of 10 seconds. With `.` for `।`, it breaks after the first sentence.
3. **A subtitle can end inside a spaced ellipsis, or between a name's initials.**
   - Input: `[0] Well I suppose that we could have gone over to the other side of the river . . . but nobody ever thought about asking the ferryman for it. [240]`.
   - Right: the three dots stay together, as they do when they're typed `...`. A break among them is at no phrase, and makes the first look like a full stop.
   - Seen: the first subtitle ends `of the river .`, and the second begins `. . but nobody`. Checks is empty.
   - Likewise, `[0] Everybody in the village knew that the letter had come from Mr. J. K. Harrington of the shipping company down in Liverpool. [240]` ends one subtitle with `Mr. J.` and begins the next with `K. Harrington`.
4. **One speaker is shown as two if a direction comes before the name.**
   - Input: `[0] ANN: Where were you?⏎(O.S.) ANN: Hello? [96]`.
   - Right: `Where were you? Hello?`, as with `ANN (O.S.):`. README.md allows a speaker "any directions in parentheses", and keeps the dashes for two speakers. Checks counts the two marks as one name.
   - Seen: the SRT has `- Where were you?` and `- Hello?`, which tells the viewer that someone else answered. The list names the speakers `ANN / (O.S.) ANN`, and Checks is empty.
5. **The frames that Checks says to add aren't always enough.**
   - Input: `[0] Yes. | No. | Yes. [2]`.
   - Right: 58 more frames, since it's first readable with `[60]`. README.md says that the frames to add are what it takes to read a passage.
   - Seen: "Give it 18 more frames", and then with `[20]`, "Give it 40 more frames".
   - A cut can also leave the number one short. With the cut `36`, `[0] ANN: light always extraordinary you because keep night why unbelievable because to, and never came?⏎BO: in light, never and, unbelievable in the morning always why light came to never. [207]` asks for 38 more, and with `[245]` asks for another.

### For the owner to decide

Each of these was seen, and follows README.md or isn't ruled out by it, but could hurt.

- **Should a numbered speaker get a caution?** `[0] Speaker 1: Where were you?⏎Speaker 2: At home. [96]`, which is how transcripts often come, goes into the SRT with both labels, and Checks is empty. `COP 2:` in the middle of a line gets no caution either. Nor does a screenplay's name on a line of its own: `MARA⏎You kept the light on.` shows `MARA You kept the light on.`
- **Should typed dashes mark speakers?** `[0] - Where were you?⏎- At home. [96]` is put on one line. With names as well, the dashes are doubled, as in `- - Where were you?`
- **Should the list mark what's too fast in a narrow window?** Its only mark is in the Chars/s column, which is there at 1,200 wide and hidden at 1,100, at 1,024 and on a phone. The script's underline and Checks still show it.
- **Should typed italics be kept?** `<i>` and `</i>` count toward the line, so `<i>Where were you all of last night, then?</i>` takes two lines where one would do. They're tags in the SRT, but WebVTT escapes them, so a player would show them.
- **Should a file that isn't a script be refused?** An exported SRT or timecode list is opened as dialogue, numbers and times included, with nothing in Checks. If a script and its EDL are dropped together, only the first is used, and nothing says so.
