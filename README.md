# The Last Two Cowlicks

This is a browser game about the hairy ball theorem, which says that no furry ball can be combed
flat all over. It's for anyone who'd like to find that out by hand, and it needs no mathematics.

Ginger is famous, round and very hairy, and twelve photographers are closing in from every side. You
comb each camera's ringed patch smooth before it fires, and collect a contact sheet of the results.
One cowlick in the patch ruins the photo. A cowlick is either a whorl (+) or a parting (−). You can
move one, and cancel a whorl against a parting, but you'll never lose the last two.

## A first try

You need Stet, which the game is written in, and Node 22.15 or later. Stet's pages are experimental,
and this one has only been tried in Chromium. Run this command in the project's folder:

    stet run

Open the address that it prints, which is http://127.0.0.1:8080. You're in the dressing room, where
no clock is running, and the tally of cowlicks reads:

    3 whorls − 1 parting = 2 always

Press on the + badge in the middle of the ball, drag it left onto the − badge, and let go. Both
vanish in a puff, the lesson "Cancel a pair" is ticked, and the tally reads:

    2 whorls − 0 partings = 2 always

The other lessons lead up to the theorem. When you want cameras, press "Start the shoot".

## How to play

- **Comb** by dragging across the fur. A stroke that starts on a cowlick drags it along.
- **Turn** the ball by dragging the backdrop, or with two fingers, the right button, the wheel, the
  arrows or WASD. Hold C while you turn to comb from the keyboard. Any mouse button but the left
  ends that mouse's stroke, and the drag then turns the ball until every button is up.
- **Face a camera** by clicking it or its card, or by pressing N. Its number is on its ring, which
  also shows in the mirror.
- **Score** a star for a patch with no cowlick, two if it's also 70% smooth, and three at 90%.
- **Call for the photo** with "Ready!" or R, if you don't want to wait for the countdown.
- **Pause** with P. In the dressing room, G blows a gust, and up to three can blow at once.

A call fires the camera at the top of the list at once, along with the rest of its scrum, whichever
way the ball is facing. There's no bonus and no penalty, and the other cameras and the gusts keep
their timetable. You can't call while no camera is waiting or a dialog is open, or for a second of
the shoot's time after its start or any photo. Such a press isn't remembered, and holding R counts
as one press. R neither turns the ball nor ends a stroke.

While no camera is waiting and more are to come, a line in place of the cards counts down to the
next. It rounds up, so it may show "in 1s" for just a moment, and it doesn't show for a camera
that's already due.

When the last lesson is first ticked, "They won't cancel!" appears in the dressing room. If that
copy isn't wholly in sight, or a shoot is on, a toast says it at once, away from the two whorls. The
toast stays until you dismiss it or start a shoot, and never comes back. Other tabs don't show it.

## The assignments

There are three kinds of shoot. Winning one opens the next, for good, and only a finished shoot
counts. Each starts from the groomed coat, and each visit opens with Press Day chosen.

| Assignment | Cameras | To win |
|-|-|-|
| Press Day | Twelve, one after another, in 100 seconds | 12 stars or more |
| The Red Carpet | Scrums of three, four, then five | All twelve photos pass |
| Nowhere to Hide | Two scrums of six | Ten photos pass |

A scrum is a group of cameras that arrive together, and fire together 40 seconds later, or when you
call. The next scrum arrives just after those 40 seconds either way, with the coat as you left it. A
gust blows as a scrum arrives, and 10 and 20 seconds on, even if that scrum has gone, until the
shoot is over.

A scrum's patches have a radius of 1 radian, and are centered on the faces of a cube that's turned
at random for each scrum. Patches overlap, and a cowlick spoils every photo that it's in. Three
cameras share a corner. Four make a belt, and leave two blind spots, which are tinted. Five leave
one, and six leave none, so the best that you can do is to give one camera both of the last two
cowlicks. Whenever there's a tint, words beside the ball say that no camera sees that fur.

## What the browser keeps

The browser keeps your latest contact sheet, each assignment's win and best score, the ticked
lessons and the sound setting. It doesn't keep the ball's coat or a shoot in progress, so each visit
opens in the dressing room.

It also keeps an album, with one sheet for each assignment. A winning sheet beats one that didn't
win. Otherwise more stars is better, and in a tie the sheet that was stored first stays. The best
score is the most stars in any finished shoot, so it may not be the album sheet's. Any sheet can be
saved as a picture.

- Results from two tabs add up. The shoot that's finished last is the latest sheet in both.
- A score and a sheet from before there were assignments are Press Day's, and count toward its win.
- A damaged sheet is left out, and nothing else is lost.
- If the browser won't store a result, the page says so, and that tab holds it for this visit. Any
  older one stays in the browser, and shows on the next visit.
- Whenever a tab finishes a shoot and there's room, it stores that result and any that it's holding,
  weighed against what other tabs have stored. A stored sheet wins a tie with a held one. The
  warning goes once nothing is left to store, and until then the tab may show its own sheet as the
  latest.
- A lesson that can't be stored is held in the same way, and is stored with the next.

## Known limits

- After the browser resets its graphics, pictures stay blank until they're next painted.
- On a tall phone, a slow double tap on Pause can press "Abandon this shoot".
- R goes by its letter and WASD by their places, so they clash on Colemak, and R's key does nothing
  on a Russian keyboard.
- A second finger can't tap "Ready!" during a stroke.
- On later visits, "Both are whorls" shows beside the opening whorl and parting.
- On a phone, "Blow a gust" is a screen below the ball, and the theorem's toast can cover a shoot's
  cards until it's dismissed.

## What's proved, and what's only tested

Stet's prover checks a claim for every possible input, while a test tries only some. Each rule below
says which of its parts are proved.

The coat is 2,562 hairs at the corners of 5,120 triangular cells. Cowlicks aren't pieces that are
put on it. They're found afresh after each change, by counting how often the hair turns on the way
round each cell. Distances are in radians, and a quarter of the way round the ball is about 1.57.

These gaps are common to all the rules:

- **What you see is only tested.** That includes the tally, the cards, the sheets, and that the
  rings, the badges and the tint are in the right places.
- **The controls and the clock are mostly only tested.** That includes which press does what, where
  the pointer is on the ball, and that cameras and gusts come on time.
- **Storing is only tested,** as are reloading and using two tabs. Rule 9 holds only so long as the
  browser keeps what it's given.
- **Measuring is only tested.** The proofs use the game's own measures of distance, of smoothness
  and of what lies in a patch, so they wouldn't notice a mistake in those.
- **Proofs about the page's state** rest on Stet's model of a page, which is experimental.

The game keeps these rules:

1. **Whorls minus partings is always two.** This is proved for every way that the hairs could lie,
   and so is that the count is never out of date. That the cowlicks which are counted are the ones
   that you'd see in the fur is only tested.
2. **A photograph passes exactly when no cowlick lies in its patch.** This is proved, as are the
   stars that each smoothness earns. So is that a waiting camera keeps its patch, that it fires just
   when its time is up or you call, and that a shoot never loses or changes a photo. That a camera
   which fires by itself is shown the present coat is only tested.
3. **Combing changes only hair that's under the comb, and on the side that you can see.** It's
   proved that no hair changes on the far side, or more than 0.3 radians from the comb's path. That
   this path follows your pointer is only tested. The comb moves in steps of 0.03 radians, so it can
   trail the pointer, or cut a corner, by that much.
   - The rule is about the hairs' roots, so the painted locks may stir a little beyond the ring.
   - In very twisted fur a drag may now and then raise a pair under the comb. That's allowed, since
     the player sees it and can comb again.
4. **Only the comb, a gust or the start of a shoot changes the coat.** So neither calling for a
   photo nor moving the mouse with the right button down moves a hair. Only state/hairdo.stet can
   change the coat, and that has just those three ways. The compiler checks which code may use each,
   and that only a press puts the comb down.
   - It's proved that no hair moves when you turn the ball or move the pointer with the comb up,
     open or close a dialog, pause, face a camera or abandon a shoot. With the comb up, waiting
     changes only hair within 0.62 radians of a gust.
   - It's proved that taking a called photo moves no hair, and neither turns the ball nor ends a
     stroke. For the key press, the flash and the sound, that's only tested.
   - It's proved that a move with the right button down changes no hair and ends that mouse's
     stroke, whatever else is down. Reading the buttons from the browser is only tested, as is that
     the drag turns the ball until they're all up.
   - It's only tested that no other sound or flash moves a hair, and that the comb and the wind move
     hair as they should.
5. **On Press Day, waiting cameras' patches keep 0.3 radians apart. No gust starts on a patch with
   under eight seconds left.** A shoot checks each place that it picks, and picks again if that one
   won't do. It's proved that it never uses a place that breaks this rule. The seconds are the
   countdown's, so a photo that you call for early can catch a gust.
6. **A scrum's photos all show the same coat. With five cameras or fewer there's a blind spot with
   room for a circle of radius 0.5 radians, and with six at least one photo fails.** The same coat
   is proved, whether or not you call. The blind spot, or that six patches cover the ball, is
   checked each time that a scrum is aimed. Given that check, it's proved that one of six photos
   fails, however you comb. It's only tested that the check always passes, and that the patches are
   on a cube's faces.
7. **A photo that you call for gets just the verdict that its card was showing, and a double tap
   that starts a shoot takes none.**
   - It's proved that a call takes no photo in the shoot's first second. It's also proved that a
     later one, if the page lets it through, fires the top camera or its whole scrum and no other,
     and that each photo judges the present coat in its camera's patch.
   - It's only tested that the card was showing that verdict, that "Ready!" is disabled just when it
     should be, and that a press which began while it was disabled does nothing.
8. **A finished shoot has twelve photos, one from each camera, in the order of their numbers.** This
   is proved, for any mix of calls and countdowns.
9. **What you finish is kept.** The latest sheet is there, unchanged, until another shoot is
   finished, even after a reload. No win is lost, and no album sheet gives way to one that isn't
   better. A result that's finished while the browser has room is never lost to a worse one, in any
   tab.
   - It's proved that starting or abandoning a shoot leaves the latest sheet that the page holds. So
     is that a sheet that's read back has the assignment and the twelve photos that were stored,
     judged afresh by rule 2.
   - It's proved which sheets win, and which of two is better. So is that the album takes a sheet
     just when it's better than the one that's there, or there's none that can be read.
   - The rest is only tested. That includes that a win is kept, that a sound sheet can be read and a
     damaged one is refused, and that sheets are stored under the same keys and as the same text as
     before.
   - A browser has no lock on its storage, so two tabs that finish within a few milliseconds could
     still lose the better result.
10. **A locked assignment can't be started.** There's just one way to start a shoot, and it's proved
    to refuse just when the assignment before isn't marked as won. That the page gives it the right
    marks is only tested.

Page tests play with a mouse, fingers and keys, take away the window's focus, and read back the
page's words and the canvases' pixels. They can't hold the right button, so test/buttons.mjs does
that in Chromium. Nothing tests what the sounds are like, or the words on a saved picture.

### What a drag promises

It's proved that a stroke drags just when it starts within 0.12 radians of a cowlick, and the comb
doesn't overhang the ball's edge. Each step checks that a cowlick of that kind is still as near, and
lets go if there's none. It's proved that no step leaves the comb dragging with nothing in its
teeth. The rest is only tested.

- The cowlick keeps up with the comb until an opposite one is that near. The stroke is then spent,
  and only softens the fur.
- Those two cancel, as the pair that a gust makes on smooth fur does. But a drag doesn't promise
  fewer cowlicks. In gust-blown fur, about one drag in 900 raises a new pair under the comb on its
  way, and about one meeting in 3,000 leaves as many as there were.
- Two of a kind never cancel, and one that's dragged onto the other steps round it. If anything else
  forces them together they can show as a knot, which is three of their kind round one of the other.
  Starting a stroke on a knot undoes it.
- A comb that overhangs the ball's edge, which is within about 0.3 radians of it, drops its cowlick
  and is spent. It doesn't catch or highlight one there, so turn the ball a little first.

## Where the brief was silent

- Any cowlick that counts +1 is a whorl, and any that counts −1 is a parting. It lies at the center
  of its cell, where its badge is drawn.
- Combing across the grain can raise a pair, as a gust does. Nothing else moves the hair, and it
  never settles by itself.
- Flattening fades toward the ball's edge, so that running off it raises no more pairs than a comb
  that reached round would.
- A stroke that doubles back keeps laying the fur its first way, so scrubbing smooths it.
- A stroke belongs to the mouse, finger or key that began it, until that lets go or another presses.
  Facing a camera lifts the comb too, so it takes a fresh press.
- When the window loses the focus, the comb and the keys are let go, and a shoot pauses.
- The ball swings to a shoot's first camera by itself, but not to a later scrum.
- A scrum's rings have numbers, but no tags with stars and seconds, which would cover other rings.
- A camera's icon steps aside for an earlier one's, and its beam still points at its patch.
- Rings and badges are drawn over the face and the bow tie.
- A sheet's disasters take five looks in turn.

## Working on it

    stet run --watch     # serves the page, and rebuilds it when a file changes
    stet prove           # proves the claims
    stet test --scripts  # runs the tests, of which the page's need Chromium
    stet release         # proves and tests it all, and writes the site to site/dist

**The tests, and so `stet release`, can take over ten minutes,** because many of them play whole
shoots in a browser. While you work, run just one file's, as in `stet test site/src/turning.tests`.

The code is in site/src. There, rules/ has the game and its claims, with no vars or views. paint/
draws on a canvas, state/ has the game's vars and what changes them, and views/ has the markup.
Begin with rules/cowlicks.stet, and then look here:

| To see | Read |
|-|-|
| How a shoot runs | rules/shoot.stet, and state/game.stet for its clock |
| When cameras and gusts come | rules/timetable.stet and rules/bookings.stet |
| Where cameras aim | rules/press_day.stet, and rules/cube.stet for a scrum |
| When "Ready!" works | state/ready.stet |
| How results are stored | state/results.stet and state/album.stet |
| How the theorem is announced | views/discovery.stet |

The rules' tests are beside the rules. The page's tests are at the top of site/src, apart from those
of storage, which are in storing/. Each kind shares its steps through a helpers.tests. Spec
functions, the figures in claims and the tests' plain models repeat the code on purpose, so keep
them apart from it.

The page uses Stet's look, icons, dialog, toasts, shortcuts and extra/gestures. It leaves out
extra/zoomable, since the ball is turned and not panned, tooltips, since its buttons have words on
any wide screen, and tabs, since all three assignments have to show at once.
