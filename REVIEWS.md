# Reviews

Each review describes the commit that it names. Of the bugs below, only the second review's bug 2, the
blank pictures after a graphics reset, is still open. The owner has settled that "Ready!" fires a
whole scrum, and that a tab may show its unstored sheet as the latest. The wait after an early call
now has a countdown.

## 2027-01-08, at 5b965f2

I played the page from `stet run` in Chromium, with mouse, touch and key events sent through its
debugging protocol. That can hold two mouse buttons, which page tests can't.

### Bugs, worst first

**1. A tab that once failed to store a result can lose every later best score and album sheet.**

- Input: open tabs A and B on a first visit, and fill the site's local storage. Finish Press Day in
  A with 3 stars, which rightly warns that it isn't stored. Free the space. Finish Press Day in B
  with 6 stars. Then finish it in A with 24, and again with 36, and reload A.
- Right: the best is 36, and the album has that sheet. README.md says that results from two tabs add
  up, and that the best score is the most stars in any finished shoot. It excuses the 3-star result,
  but the later two were finished when the browser had room.
- Seen: the latest sheet says "36 of 36 stars. Your best is 6.", and the album has the 6-star sheet.
  So the next finished shoot would replace the only copy of the 36-star one. Before the reload, A
  went on warning that the browser wouldn't store some progress, though it had room. Without B's
  shoot, the 24 stars are stored and the warning goes.

**2. A right-button drag combs the fur, if it begins before the left button is up.**

- Input: on the opening coat, press the left button on the whorl in the middle. Press the right
  button, let go of the left, and drag to the left across the parting with only the right held.
  That's a quick change from combing to turning, with the two presses overlapping.
- Right: the ball turns, no hair moves, and the tally stays at 3 whorls and 1 parting. Help and
  README.md say that the right button turns the ball, and README.md called it proved that it lifts
  the comb. That's what happens if the left is let go first.
- Seen: the ball doesn't turn, and the whole drag combs. The tally goes to 2 and 0, and "Cancel a
  pair" is ticked. The other way round, a left drag that begins before the right is up turns the
  ball and combs nothing.

**3. On a phone, a double tap on "Start the shoot" can take the first photo, or a whole scrum's.**

- Input: on a touch screen of 390 by 664, with Press Day won, choose The Red Carpet. Scroll the page
  to 180 pixels, so that "Start the shoot" shows in full. Tap twice at (250, 473), which is on that
  button, 0.2 to 0.4 seconds apart.
- Right: the shoot starts with no photo taken. The player never saw "Ready!", and the ticket that
  added it doesn't want a doubled press to fire a camera.
- Seen: the second tap lands on "Ready!", and the score is "from 3 of 12 photos". Each of five tries
  had a disaster, so the assignment was lost within a second. On Press Day, four of five tries took
  a disaster. It also happens at 375 by 553 and 320 by 568. It needs the button to be scrolled to
  where "Ready!" will be, and the player can abandon the shoot and start again.

### For the owner to decide

- "Ready!" fires a whole scrum, where the ticket asks for the top camera. README.md's open question
  has the reason. A player who calls for one good card takes the bad ones too.
- After a scrum is called at once, there's no camera and no countdown for nearly 40 seconds, and
  nothing on the screen says that more are coming.
- The eight calm seconds don't cover a called photo, so a gust can spoil one just as you press. Each
  photo that I called during a gust did match its card.
- While one finger is combing, a second finger's tap on "Ready!" does nothing. So a phone can't call
  in the middle of a stroke, as R can.
- R goes by its letter, and WASD by their places. On a Colemak keyboard, the key in S's place takes
  a photo and doesn't turn the ball. On a Russian one, the key in R's place does nothing.

### What else I tried, and found sound

- All of Press Day by calls, with each card against its photo, the saved picture, and the latest
  sheet and the album after a reload.
- R held, with Caps Lock, with Ctrl, and with the comb down. "Ready!" clicked with an arrow held.
  Escape from the pause and the sheet, and a double click on Pause.
- The stage's place before and after a call in 66 window sizes, and "Ready!" and all six cards on
  17 phone and tablet screens, upright and sideways.
- Two tabs with a better and a worse shoot, an album sheet that's cut short, and full storage.
- Gusts until there were 186 cowlicks, and then a long stroke through them.
- On the rules: 150 shoots at 60 frames a second with random calls, and 200 zigzag strokes on
  gust-blown fur. The count was always two, no hair out of sight or far from the path moved, and a
  photo passed just when its patch was clear. Gusts raise as many cowlicks at 4, 60 and 240 frames a
  second. Of 100 on groomed fur, 98 left one more pair, one left none and one left two.

Wiping or damaging the storage under a tab that has just finished a shoot can break the `tested
claim` in state/game.stet, which a development build reports in the console. I don't count that as a
bug.

## 2027-01-08, a second look, at 04d2a99

The code is as the review above found it, so its three bugs stand. I looked where it didn't, and
played the release build in Chromium through its debugging protocol. I found three more bugs, none
of which loses a stored result or misjudges a photo.

### Bugs, worst first

**1. On a small phone, a double tap on a winning sheet's "Next" fires the first scrum.**

This is a second way into bug 3 above. It needs no particular scrolling, and no "Start the shoot".

- Input: on a touch screen of 375 by 629, open a winning Press Day sheet and scroll to its end. Tap
  the middle of "Next: The Red Carpet" twice, 0.3 to 0.45 seconds apart.
- Right: The Red Carpet starts with no photo taken, since the player never saw "Ready!".
- Seen: in five tries of five, the score was "from 3 of 12 photos" at once. Each had a disaster, so
  the assignment was lost. It also happens at 375 by 553 and 360 by 560. Taps 0.24 seconds apart did
  no harm, and at 390 by 664 the two buttons aren't in the same place.

**2. After the browser resets its graphics, the ball, the mirror and the portraits stay blank.**

- Input: pause Press Day at 30 seconds, restart Chromium's GPU process with the protocol's
  `Browser.crashGpuProcess`, wait eight seconds, and resume. Do the same with a contact sheet open.
  That stands in for a driver reset, or a phone that takes back its graphics memory, which I
  couldn't try.
- Right: the pictures come back, since the browser reported each canvas on the stage and the desk
  as restored, and the page still has the coat and the photos.
- Seen: the face and the badges float on the backdrop with no ball, and the mirror and both
  thumbnails are empty. The sheet has twelve captions under twelve blanks. A stroke brings back the
  ball and the mirror, but not the thumbnails. The sheet has to be closed and opened again.

**3. On a small screen, the theorem is announced out of sight.**

- Input: on a first visit in a window of 1280 by 585, scroll the dressing room to its end, to read
  the last lesson. Cancel the opening pair, and drag the last two whorls together. Or do that at 375
  by 553, scrolled to the top so that the ball shows.
- Right: the player sees "They won't cancel!", and that they've found the hairy ball theorem. That's
  the discovery which SPEC.md promises, and which the lessons lead up to.
- Seen: in the window, the message is wholly above the top, and it pushes the lesson's tick off the
  bottom. On the phone, both are below the bottom. Nothing says to scroll. At 1366 by 625 only the
  message's last line shows, and at 390 by 664 only its top 36 pixels. At 1280 by 800 it all does.

### For the owner to decide

- On a tall phone, such as 390 by 844, "Abandon this shoot" comes up right under the finger that
  tapped Pause. A quick second tap is dropped, but one that's half a second later throws the shoot
  away, with no question asked.
- A tab that couldn't store its latest sheet goes on showing it as the latest, after another tab has
  finished and stored a later one. README.md says both that the tab holds its result, and that the
  shoot that's finished last is the latest in both tabs. It has the same setup as bug 1 above.
- On later visits, the dressing room opens with "They won't cancel! Both are whorls". That's beside
  the opening coat, whose middle pair are a whorl and a parting, and do cancel.
- At 390 by 664, "Blow a gust" is more than a screen below the ball and the tally, though its lesson
  says to watch the count.

### What else I tried, and found sound

- Storage that's blocked outright: a win, its album sheet and the next assignment last for the
  visit, with the warning. A score, a win, the lessons and the sound setting all damaged at once,
  and one assignment's sheet in another's place: the sound sheet still gave its score and its win.
- Going back to a page that the browser had cached, after another tab had won meanwhile.
- G, C, N, P and ? behind Help. Enter held on "Start the shoot" and on "Ready!", and Enter or Space
  pressed twice on the first.
- 1,665 random steps on the development build, mixing three fingers, a pen, three mouse buttons, the
  wheel, held keys, dialogs and resizing. No claim failed, and after each of 37 rounds nothing was
  stuck down and a finger could comb.
- The stage as cameras arrive, in all three assignments and 15 window sizes. It moves only in
  narrow windows, where it shrinks by 15 pixels at the second scrum.
- The words on a saved Nowhere to Hide picture. Sound, when a finger's drag is the first thing on
  the page, which is on by the start of a shoot. Six shoots in a row, with the heap under 7 MB.
