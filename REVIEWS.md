# Reviews

## 2027-01-08, at 8e43765 (a second look at the same code)
No panic, wrong count, wrong score or wrong list of lit specks turned up. Three of the five bugs are in where the view goes when a knot is chosen. The code hasn't changed since the review below, so its five bugs are still open. Its fourth, the age printed over a button, also shows at 375 pixels wide.

### What was tried
- **The built page in real time, in Chromium with its real worker.** The software GPU drew only the frames that I looked at. I held the worker up by 0.4 to 3 seconds a call while changing the mist and gravity, choosing a knot and making tries. I also tried losing the GPU, a failed download, double clicks, touching outside a menu or the help, upright phones with a card open, and windows from 1 pixel to 5120 by 1440.
- **A quarter of an hour of the tour.** Memory didn't grow from one round to the next.
- **Every knot's patch and family** at four ages of 13 histories, in tests that aren't committed. Two had mists that were rubbed hard, and the largest knot had 15,531 specks.
- **Following the arrows** twice, for the star and the heart under each gravity.
- **Not tried:** a real GPU or phone, other browsers, and a screen reader.

### Bugs, worst first
Each begins with a new visit.

**1. Under Double, touching a knot can send it out of the window.**
- Input: at 1000 by 700, choose Double, go to today, and click the knot at (776, 138).
- Right answer: the knot is seen lit, with its patch. README.md says that a touch lights up both.
- What it did: the card said "Corare, 215 specks", and the view closed in on its patch, in an empty void. The knot was about 145 pixels below the window, and nothing pointed to it.
- How often: by the camera's numbers, it happens to 10 of that sky's 212 knots, and to 12 at 390 by 800. It happened to none in eight histories under Half or Ours.

**2. On a short phone with a shape chosen, the card hides the knot and its patch.**
- Input: at 375 by 553 with a touch screen, which is about what a small phone's browser leaves for a page, choose Star, go to today and press K. Then tap "Trace it back".
- Right answer: the knot and the patch that it came from can be seen, since going back to change that patch is the point of the exhibit.
- What it did: today, Isena was behind the card's button, with only the bottom of its ring and patch showing. At the start, the card reached down to y = 320 and the tools began at 336, so only a strip of 16 pixels of the patch showed. Closing the card puts out the patch.
- At 390 by 664, the card covers about the top half of Mirimia's patch, under Double.

**3. A double tap or double click on a try smudges the mist that it brings back.**
- Input: at 390 by 800 with a touch screen, choose Star, go to today, open Tries, and tap the middle of Try 1 twice, 170 ms apart. Go to today.
- Right answer: 336 knots and 84 mergers, and still one try. README.md says that choosing a try grows the same universe again.
- What it did: the second tap drew on the mist where the list had been. Today had 335 knots and 86 mergers, and a Try 2 was listed. A mouse does the same at 1000 by 700, and a double click on Heart, in "Grow a shape", smudges the mist too.

**4. A card can show a knot merging into one that doesn't exist yet.**
- Input: at 1000 by 700, choose Double, go to today, and press K 6 times for Mirelis, or 15 times for Eraron.
- Right answer: each river ends in the one that it merged into. README.md says that they flow together.
- What it did: one river on each card bends into an empty lane and stops. On Eraron's, the yellow one at the bottom ends 60% of the way across, and the pink one that it joins begins at 73%. On Mirelis's, an orange one ends at 18%, and its blue one begins at 25%.
- The families have this under Ours too, but only in a small knot, in one of the six mists that I tried.

**5. The view misses the middle of a very large patch.**
- Input: at 1000 by 700, choose Double. With Gather, draw a spiral out from (500, 350), of nine turns that are 9 pixels apart. Resize to 1366 by 650, go to today and press K.
- Right answer: the patch is in the middle of the window, as smaller ones are. It would fit there.
- What it did: Isele, with 12,928 specks, was 130 pixels too low. Its patch ran behind the clock's panel and off the bottom of the window, with 190 pixels to spare above it.

### For the owner to decide
- **Should "Trace it back" be pausable?** While it runs, the clock's button says "Keep going" and not "Pause". P, which the help calls "Start or pause the clock", turns the clock around and plays it forward.
- **Should the page try again if the worker fails to download?** After one failed request, it says "Something went wrong". Once that's dismissed, the controls respond but there's no mist, and the clock was still at the start over a minute later. An unattended exhibit would stay that way until someone reloaded it.
- **Should the clock wait for a changed mist, as it does for a changed gravity?** README.md names this gap. With the worker held up for 3 seconds, Fresh mist and a jump to today showed the last mist's 336 knots, and then fell back to the start. No wrong score or try came of it.
- **Should the arrows help more under Double?** After one stroke along the shape, I dabbed once at each arrow's tail, and then did that again. The star went from 61% to 91% and 95% under Ours, but from 24% to 34% and 38% under Double, where the heart went from 48% to 54% and back to 48%.

## 2027-01-08, at 3ed0a81 (after the choice of gravity)
No panic, wrong count or wrong highlight turned up. The five bugs are in taking over from the tour, a small phone on its side, the help, and knots' names.

### What was tried
- **Whole histories,** in tests that aren't committed: the opening mist bare, with a line each way and with each shape, some rubbed six times, under all three gravities, and 20 fresh mists under Double. At every tick, each ring had some of its own knot's specks inside it, and the cards were within two of the count of mergers. In some of them, I also followed how large knots part and meet.
- **The page, in Chromium with a software GPU:** the counts and cards of the ticket's cases 1, 2, 3 and 7, the star's score and picture, one mist tried under each gravity, bringing a try back and undoing that, releasing a stroke over a panel, Escape in the list and the help, keys after the focused button is disabled, the tour by mouse and by finger, and windows from 360 by 640 to 1000 by 700.
- **Not tried:** a real GPU or phone, and a worker that's slower than the clock.

### Bugs, worst first
**1. The touch that takes over from the tour also changes the mist or gravity.** It happens whenever the tour has the clock at the start, which is about 12 seconds of each round.

The page says "Touch anywhere to take over", so that touch should do only that. README.md says that one Undo then brings back the visitor's mist, and so does the ticket's case 7.

| Input | Right answer | What it did |
|-|-|-|
| At 1000 by 700, choose Double and leave the page. Five seconds after "Double gravity" goes, the tour has just drawn its heart. Click the sky at (850, 300), Undo once, and go to today. | 336 knots and 84 mergers | 332 and 79, which is still the tour's mist. It took a second Undo. |
| At 390 by 800 with a touch screen, leave the page until the tour has traced Isena back to the start. Tap the sky at (195, 450). | The mist is untouched, and Undo is disabled. | The visitor's own mist was smudged. Undo was enabled, and Isena's card lost its rivers. |
| The same, but tap the words "Touch anywhere to take over", 200 pixels from their panel's left and 20 from its top. Go to today. | Ours is still chosen, with 336 knots and 84 mergers. | Half was chosen, though its button wasn't on the screen when the finger came down. Today had 173 knots and 6 mergers. |

**2. On a small phone on its side, the tools hide half of the shape.**
- Input: at 667 by 375 with a touch screen, choose Star.
- Right answer: the dots can be seen and drawn along. The caption says to gather the mist along them, and README.md says that the view draws back to keep them all in the window.
- What it did: the tools took two rows, from y = 184 to 291, with the clock's panel below them. That covers the middle of the window and the star's whole lower half, where a finger gets the buttons and not the mist. The tools were as tall there before gravity was added. At 740 by 360 and 844 by 390 they take one row.

**3. The tour interrupts someone who is reading the help by keyboard.**
- Input: choose Star, press `?`, and press the down arrow every 9 seconds.
- Right answer: the help stays open, as it does for someone who scrolls it with the wheel. The tour is for a page that's been left for a minute.
- What it did: a minute after the `?`, and under 7 seconds after the last key, the help closed and the tour began. The star was no longer chosen afterward.

**4. At 360 pixels wide, the age is printed over the "See all of space" button.** The last session's note has this too.
- Input: at 360 by 640, go to today.
- Right answer: both can be read, as they can at 390.
- What it did: the end of "13.8 billion years" lay across the button's icon.

**5. Under Double, two knots in the same sky can have the same name.**
- Input: choose Double, go to today and press K. Then press it 192 more times.
- Right answer: two names, since a name is how a visitor knows a knot again.
- What it did: both cards said "Mirimia", one with 5,884 specks and one with 56. Seven names were used twice in that sky, including those of its two largest knots. Every mist that was tried had such a pair today under Double, and none did under Half or Ours.

### For the owner to decide
- **Should a shape have a best for each gravity?** It has one across all three, and Half is far easier. One stroke along the star scored 92% under Half, 59% under Ours and 29% under Double. Under Half, the opening mist scored 37% with no stroke at all. So a try under Half takes "Best", and the visitor's best under Ours can then be dropped from the list.
- **Should the captions follow gravity?** Under Half, with that star at tick 120, the caption says that the knots "merge into great clusters", beside a count of 1 merger.
- **Do README.md's Limits hold well enough under Double?** Their odds are from before there was a choice. Under Double, the cards were one short of the count at some tick in 13 of 20 fresh mists, though in none of them today. In the opening mist at tick 137, a knot of 96 specks is credited to one neighbor while 88 of them are in another.
- **Should a card be readable on a phone on its side?** At the start, at 667 by 375 with a try listed, it's squeezed to a strip that cuts its name in half.
