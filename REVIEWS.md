# Reviews

## 2027-01-09, of 718568e

Two bugs, both in what a phone shows. I found no wrong measurement, ranking, score or lineup.

### Bugs

**1. On a phone held sideways, the bar hides the top of a stranger's sketch for the whole glance.**

- Input: at 667 by 375, press "Test my sketch", scroll down until all six people show, and pick one. The page scrolls back to the message by itself. Without scrolling, press "Try a stranger".
- Right: the whole sketch is in sight for its second and a half, as a clipping's is in the same window. Forehead and hair height are two of the features that she has to go by, she gets one look, and this round is scored.
- Seen: the sketch runs from −2 to 246 px, and the bar from 0 to 54. The top of the hair is hidden, and on a tall head so is the hairline, leaving a face cut off just above the brows. The next round is the same. It also happens at 667 by 340 and 690 by 390, but not upright or at 1280 by 600.

**2. When the clock runs out, the page jumps away from the clipping that she's using.**

- Input: at 390 by 780, file two jobs and take a third. Scroll to the clippings, tap "Download" on Senator Clipboard's with that button in the middle of the screen, and wait for zero.
- Right: her clipping and its focused button stay in sight. README.md says that the focus and the scroll stay put at zero, and that the bar doesn't cover the focus.
- Seen: the page jumps by a row of clippings. The button goes from 368 px down the screen to 1 px, wholly under the bar, and Senator Clipboard's drawing leaves the screen. The only drawing in sight is Senator Paperclip's, with its own buttons where her row was. It's the same with four clippings, but not at 1280 by 800.
- Also at zero: with six clippings and the focus on the oldest, that clipping comes down and nothing has the focus. The next Tab skips the other clippings, and goes to the closing.

### For the owner to decide

README.md names each of these, and each could catch a reader out.

- **Chapter 8 promises six people from the current crowd, and a clipping's round may have five.** File Senator Paperclip in the Assembly, choose the campaign team, and line the clipping up. Under "six people from the campaign team walk in, and exactly one of them was the subject" stand five Delegates and Senator Paperclip, who is the answer. TICKET.md also says six. Should the sentence change, or the round use the clipping's own crowd?
- **The clock can cost her a drawing while she's elsewhere.** With six clippings up, a job that she has left untouched is filed at zero, and takes down the oldest for good, even one that scored 100 and was never downloaded. Lining up clippings with a job open now invites this.
- **One press loses her guess and its mark.** After "Show me another face", choosing the first subject again doesn't bring them back. You settled this earlier, so it's listed only as tried.

### What I tried

I drove the released site in Chromium, in real time, at widths from 320 to 1500, with mouse and touch.

- For all 24 subjects of four invented Assemblies, the measurements at −200%, −100%, 0% and +200% and the ranking's figures matched a separate model in exact fractions. Back at 0%, the ink was the portrait's.
- So did the scores, verdicts and witness of 100 random jobs. Each was lined up, with the filed drawing as its sketch, the sitter there once, and the strangers' scores untouched.
- For 3,840 sitters from all four crowds, through the rules alone, no drawing that pushed the top three by 2, 3 or 4 notches the right way scored 100 and was spiked. The witness knew every caricature at +200%.
- Double clicks and taps on "Take a job", "File it" and "Line it up", two answers at once, a change of crowd in mid-glance, a guess carried through the crowds, a tab frozen past zero, downloads, Back, and serving from a folder all behaved.
- About 100 extreme drawings looked whole, by eye.
