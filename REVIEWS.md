# Reviews

## 2027-01-08, at 3ed0a81 (after the choice of gravity)
No panic, wrong count or wrong highlight turned up. The five bugs are in taking over from the tour, a small phone on its side, the help, and knots' names.

### What was tried
- **Whole histories,** in tests that aren't committed: the opening mist bare, with a line each way and with each shape, some rubbed six times, under all three gravities, and 20 fresh mists under Double. At every tick, each ring had some of its own knot's specks inside it, and the cards were within two of the count of mergers. In some of them, I also followed how large knots part and meet.
- **The page, in Chromium with a software GPU:** the counts and cards of the ticket's cases 1, 2, 3 and 7, the star's score and picture, one mist tried under each gravity, bringing a try back and undoing that, releasing a stroke over a panel, Escape in the list and the help, keys after the focused button is disabled, the tour by mouse and by finger, and windows from 360 by 640 to 1000 by 700.
- **Not tried:** a real GPU or phone, and a worker that's slower than the clock.

### Bugs, worst first
**1. The touch that takes over from the tour also changes the mist or gravity.** It happens whenever the tour has the clock at the start, which is about 12 seconds of each round.

The page says "Touch anywhere to take over", so that touch should do only that. README.md says that one Undo then brings back the visitor's mist, and so does the ticket's case 7.

| Input | Right answer | What it did |
|-|-|-|
| At 1000 by 700, choose Double and leave the page. Five seconds after "Double gravity" goes, the tour has just drawn its heart. Click the sky at (850, 300), Undo once, and go to today. | 336 knots and 84 mergers | 332 and 79, which is still the tour's mist. It took a second Undo. |
| At 390 by 800 with a touch screen, leave the page until the tour has traced Isena back to the start. Tap the sky at (195, 450). | The mist is untouched, and Undo is disabled. | The visitor's own mist was smudged. Undo was enabled, and Isena's card lost its rivers. |
| The same, but tap the words "Touch anywhere to take over", 200 pixels from their panel's left and 20 from its top. Go to today. | Ours is still chosen, with 336 knots and 84 mergers. | Half was chosen, though its button wasn't on the screen when the finger came down. Today had 173 knots and 6 mergers. |

**2. On a small phone on its side, the tools hide half of the shape.**
- Input: at 667 by 375 with a touch screen, choose Star.
- Right answer: the dots can be seen and drawn along. The caption says to gather the mist along them, and README.md says that the view draws back to keep them all in the window.
- What it did: the tools took two rows, from y = 184 to 291, with the clock's panel below them. That covers the middle of the window and the star's whole lower half, where a finger gets the buttons and not the mist. The tools were as tall there before gravity was added. At 740 by 360 and 844 by 390 they take one row.

**3. The tour interrupts someone who is reading the help by keyboard.**
- Input: choose Star, press `?`, and press the down arrow every 9 seconds.
- Right answer: the help stays open, as it does for someone who scrolls it with the wheel. The tour is for a page that's been left for a minute.
- What it did: a minute after the `?`, and under 7 seconds after the last key, the help closed and the tour began. The star was no longer chosen afterward.

**4. At 360 pixels wide, the age is printed over the "See all of space" button.** The last session's note has this too.
- Input: at 360 by 640, go to today.
- Right answer: both can be read, as they can at 390.
- What it did: the end of "13.8 billion years" lay across the button's icon.

**5. Under Double, two knots in the same sky can have the same name.**
- Input: choose Double, go to today and press K. Then press it 192 more times.
- Right answer: two names, since a name is how a visitor knows a knot again.
- What it did: both cards said "Mirimia", one with 5,884 specks and one with 56. Seven names were used twice in that sky, including those of its two largest knots. Every mist that was tried had such a pair today under Double, and none did under Half or Ours.

### For the owner to decide
- **Should a shape have a best for each gravity?** It has one across all three, and Half is far easier. One stroke along the star scored 92% under Half, 59% under Ours and 29% under Double. Under Half, the opening mist scored 37% with no stroke at all. So a try under Half takes "Best", and the visitor's best under Ours can then be dropped from the list.
- **Should the captions follow gravity?** Under Half, with that star at tick 120, the caption says that the knots "merge into great clusters", beside a count of 1 merger.
- **Do README.md's Limits hold well enough under Double?** Their odds are from before there was a choice. Under Double, the cards were one short of the count at some tick in 13 of 20 fresh mists, though in none of them today. In the opening mist at tick 137, a knot of 96 specks is credited to one neighbor while 88 of them are in another.
- **Should a card be readable on a phone on its side?** At the start, at 667 by 375 with a try listed, it's squeezed to a strip that cuts its name in half.
