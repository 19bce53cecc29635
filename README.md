# The Last Two Cowlicks

Ginger is famous, round and very hairy, and twelve photographers are closing in from every side.
Comb each camera's ringed patch smooth before it fires, and collect a contact sheet of the results.
You can move a cowlick, and cancel a whorl against a parting, but you'll never lose the last two.
That's the hairy ball theorem, and the dressing room lets you find it with no clock running.

    stet run --watch    # serves the page, and prints its address
    stet prove          # proves the claims
    stet test           # runs the tests, of which the page's need Chromium
    stet release        # writes the site to site/dist

It's written in Stet, and needs Node 22.15 or later. Stet's pages are experimental, and this one has
only been tried in Chromium.

## An open question

**Should "Ready!" fire a whole scrum?** It does for now. It was asked to fire the top camera alone,
but then you could move the cowlicks between a scrum's photos and pass all six, which breaks rule 7
below. The other way to keep that rule is to disable the button in a scrum.

## Playing

- **Comb** by dragging across the fur. A stroke that starts on a cowlick drags it along.
- **Turn** the ball by dragging the backdrop, or with two fingers, the right button, the wheel, the
  arrows or WASD. Hold C while you turn to comb from the keyboard.
- **Face a camera** by clicking it or its card, or by pressing N. Its number is on its ring, which
  also shows in the mirror. P pauses.
- **Score** a star for a patch with no cowlick, two if it's also 70% smooth, and three at 90%.
- **Call for the photo** with "Ready!" or R. The camera at the top of the list fires at once, along
  with the rest of its scrum, whichever way the ball is facing. There's no bonus and no penalty, and
  the other cameras and the gusts keep their timetable. You can't call while no camera is waiting or
  a dialog is open, or for a second of the shoot's time after any photo. Such a press isn't
  remembered, and holding R counts as one press. R neither turns the ball nor ends a stroke.

## The assignments

Winning one opens the next, for good, and only a finished shoot counts. Each starts from the groomed
coat, and each visit opens with Press Day chosen.

| Assignment | Cameras | To win |
|-|-|-|
| Press Day | Twelve, one after another, in 100 seconds | 12 stars or more |
| The Red Carpet | Scrums of three, four, then five | All twelve photos pass |
| Nowhere to Hide | Two scrums of six | Ten photos pass |

A scrum's cameras arrive together, and fire together 40 seconds later, or when you call. The next
scrum arrives just after those 40 seconds either way, with the coat as you left it. A gust blows as
a scrum arrives, and 10 and 20 seconds on, even if that scrum has gone, until the shoot is over.

Each patch has a radius of 1 radian, and is centered on a face of a cube that's turned at random for
each scrum. Patches overlap, and a cowlick spoils every photo that it's in. Three cameras share a
corner. Four make a belt, and leave two blind spots, which are tinted. Five leave one, and six
leave none, so the best that you can do is to give one camera both of the last two cowlicks.
Whenever there's a tint, words beside the ball say that no camera sees that fur.

## What the browser keeps

It keeps your latest contact sheet, each assignment's win and best score, the ticked lessons and the
sound setting. It doesn't keep the ball's coat or a shoot in progress, so each visit opens in the
dressing room.

It also keeps an album, with one sheet for each assignment. A winning sheet beats one that didn't
win. Otherwise more stars is better, and a tie keeps the earlier. The best score is the most stars
in any finished shoot, so it may not be the album sheet's. Any sheet can be saved as a picture.

- Results from two tabs add up. The shoot that's finished last is the latest sheet in both.
- A score and a sheet from before there were assignments are Press Day's, and count toward its win.
- A damaged sheet is left out, and nothing else is lost.
- If the browser won't store a result, the page says so, and that tab holds it for this visit. Any
  older one stays in the browser, and shows on the next visit. The tab tries again when it next
  finishes a shoot, but never over what another tab has stored there meanwhile.

## The rules that it keeps

The coat is 2,562 hairs at the corners of 5,120 triangular cells. Cowlicks aren't pieces that are
put on it. They're found afresh after each change, by counting how often the hair turns on the way
round each cell.

1. **Whorls minus partings is always two.** This is proved for every way that the hairs could lie,
   as is that the list of cowlicks is never out of date. It rests on one sum over the net of cells,
   which the compiler works out and checks. That each cowlick is in the cell where you'd see it is
   only tested, against a plain model and against coats whose cowlicks are known.
2. **A photograph passes exactly when no cowlick lies in its patch.** This is proved, as are the
   stars that each smoothness earns. So is that a waiting camera keeps its patch, and photographs
   that patch just when its time is up or it's called, and that a shoot never loses or changes a
   photo. It's only tested that a patch covers the right part of the ball, that its ring shows that
   part even at the ball's edge, how smoothness is measured, that cameras arrive on time, and that
   the page gives the shoot the present coat and the right time.
3. **Combing changes only hair that's under the comb, and on the side that you can see.** It's
   proved that a move changes no hair that's then on the far side, that it changes only hair within
   0.3 radians of its stops, which come each 0.03 radians toward the pointer, and that it leaves the
   comb at the last one. The claim has its own figures, but shares the code's `walk` and `distance`.
   So it's only tested that this follows the pointer, by zigzags and turns on gust-blown fur, and by
   a check after each event of every page test. The comb trails the pointer by up to a step, and can
   cut a corner by that much.
   - The rule is about the hairs' roots, so the painted locks may stir a little beyond the ring.
   - In very twisted fur a drag may now and then raise a pair under the comb. That's allowed, since
     the player sees it and can comb again.
4. **Only the comb, a gust or the start of a shoot changes the coat.** Only state/hairdo.stet can
   write the coat, and it has just those three changes. The compiler checks that no other handler or
   task reaches them, and that only a press puts the comb down. It's proved that turning the ball or
   moving the pointer changes no hair while the comb is up, and that the ball changes with time only
   within 0.62 radians of a gust. In case that file ever gains a fourth change, it's also proved
   that no hair moves on opening or closing a dialog, pausing, facing a camera or abandoning a
   shoot. For what calls on the browser, such as the sound or a photo, page tests compare the fur
   just after a stroke. All of this would hold if the comb and the wind moved nothing, so what those
   do to the hair is only tested.
5. **On Press Day, patches keep 0.3 radians apart. No gust starts on a patch with under eight seconds
   left.** A shoot checks each place that it picks, and tries again if that fails. It's proved that
   no patch or gust of a shoot's gets past that check, as the code's own `distance` measures it.
   That they all still come on time is only tested. The time that's left is the countdown's, so a
   photo that you call for can catch a gust.
6. **A finished shoot is there, unchanged, until another is finished, even after a reload.** It's
   proved that setting up or abandoning a shoot leaves it alone, and that a sheet that's read back
   has twelve photos, with the assignment, hair, patches and magazines that were put on its film.
   Verdicts aren't stored, so rule 2's proof covers those photos too. It's only tested that the
   sheet is stored, with the best score, from the moment of its last photo, that it comes back from
   the browser's text, and that a damaged one is refused.
7. **A scrum's photos all show the same coat. With five cameras or fewer there's a blind spot with
   room for a circle of radius 0.5 radians, and with six at least one photo fails.** The first is
   proved, whether or not you call. The blind spot, or that six patches cover every cell, is checked
   each time that a scrum is aimed, and it's proved that none gets past that check. From that it's
   proved that one of six photos fails, for any coat. It's only tested that the check always passes,
   that the patches are on a cube's faces, that the scrums and their gusts come when they should,
   and that the tint is where the blind spots are, with its words beside it.
8. **No win is lost, and no album sheet gives way to one that isn't better,** so long as the browser
   keeps them. It's proved which sheets win, which of two is better, and that a sheet that's offered
   to the album goes in just if it's better, or if there's none that can be read. It's only tested
   that the page stores each win, score and sheet, that a sound sheet can be read, and that two tabs
   add up.
9. **A locked assignment can't be started.** The compiler checks that just one function makes a
   shoot. It's proved that this refuses an assignment just when it's told that the one before isn't
   won. That the page tells it the truth is only tested.
10. **A photo that you call for gets just the verdict that its card was showing.** It's proved that
    a call fires the top camera, or its whole scrum, and no other, and that each photo rates the
    present coat in its camera's patch. It's only tested that the card shows that rating, that the
    later cameras and the gusts keep their times, and which presses count as a call.
11. **A finished shoot has twelve photos, one from each camera, in the order of their numbers.** This
    is proved, for any mix of calls and countdowns. That the page shows them so is only tested.
12. **Calling for a photo moves no hair.** It's proved that taking the photo moves none, and neither
    turns the ball nor ends a stroke. For the key press, the flash and the sound, that's only tested.

The proofs about the page's vars rest on Stet's experimental model of a page, and no proof covers
the drawing. Page tests play with a mouse, fingers and keys, take away the window's focus, and read
back the tally, the countdowns, the score, the contact sheet and pixels of the canvases. They can
click the right button but can't hold it. So it's proved that it starts a turn and lifts the comb,
and how far a turn goes is tested with the main button. What the sounds are like isn't tested, and nor
are the words on a saved picture.

## What a drag promises

It's proved that a stroke drags just when it starts within 0.12 radians of a cowlick, with no hair
of the far side in the comb's reach. Each step checks that one of that kind is still as near, and
lets go if it isn't. It's also proved that a step leaves the comb pulling at a place where there is
one. The rest is only tested.

- The cowlick keeps up with the comb until an opposite one is that near. The stroke is then spent,
  and only softens the fur.
- Those two cancel, as the pair that a gust makes on smooth fur does. But a drag doesn't promise
  fewer cowlicks. In gust-blown fur, about one drag in 900 raises a new pair under the comb on its
  way, and about one meeting in 3,000 leaves as many as there were.
- Two of a kind never cancel, and one that's dragged onto the other steps round it. If anything else
  forces them together they can show as a knot, which is three of their kind round one of the other.
  Starting a stroke on a knot undoes it.
- A comb that overhangs the ball's edge, which is within about 0.3 radians of it, drops its cowlick
  and is spent. It doesn't catch or highlight one there, so turn the ball a little first.

## Where the brief was silent

- Any cowlick that counts +1 is a whorl, and any that counts −1 is a parting. It lies at the center
  of its cell, where its badge is drawn.
- Combing across the grain can raise a pair, as a gust does. Nothing else moves the hair, and it
  never settles by itself.
- Flattening fades toward the ball's edge, so that running off it raises no more pairs than a comb
  that reached round would.
- A stroke that doubles back keeps laying the fur its first way, so scrubbing smooths it.
- A stroke belongs to the mouse, finger or key that began it, until that lets go or another presses.
  Facing a camera lifts the comb too, so it takes a fresh press.
- When the window loses the focus, the comb and the keys are let go, and a shoot pauses.
- The ball swings to a shoot's first camera by itself, but not to a later scrum.
- A scrum's rings have numbers, but no tags with stars and seconds, which would cover other rings.
- A camera's icon steps aside for an earlier one's, and its beam still points at its patch.
- Rings and badges are drawn over the face and the bow tie.
- A sheet's disasters take five looks in turn.

## The code

In site/src, rules/ has the game and its claims, with no vars or views. paint/ draws on a canvas,
state/ has the vars and what changes them, and views/ has the markup. Begin with
rules/cowlicks.stet.

The page uses Stet's look, icons, dialog, toasts, shortcuts and extra/gestures. It leaves out
extra/zoomable, since the ball is turned and not panned, tooltips, since its buttons have words on
any wide screen, and tabs, since all three assignments have to show at once.
