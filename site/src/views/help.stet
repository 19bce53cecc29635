import widgets/dialog
import widgets/shortcuts
import ../rules/assignments { Assignment }
import ../rules/photo { cover_smoothness, lovely_smoothness }
import ../state/commands
import ../state/game

pub view HelpDialog() {
  <dialog.Dialog class="help" aria-label="How to play" on.close={game.resume()}>
    <div class="columns">
      <div class="stack"><HowToPlay/></div>
      <div class="stack"><AssignmentsHelp/></div>
      <div class="stack"><Theorem/></div>
    </div>
    <footer class="row"><button class="primary" on.click={game.resume()}>"Got it"</button></footer>
  </dialog.Dialog>
}

view HowToPlay() {
  <h2 tabindex="-1" autofocus>"How to play"</h2>
  <p>
    <b>"Comb "</b>
    "by dragging across the fur. If you start on a cowlick, it comes with you and leaves a ruffled "
    "trail. A whorl and a parting cancel when they meet, but two of a kind can only tangle."
  </p>
  <p>
    <b>"Turn "</b>
    "the ball by dragging the backdrop, or with two fingers, the right button, the wheel or the "
    "arrow keys. Hold C with the arrows to comb whatever passes the middle."
  </p>
  <p>
    <b>"Score "</b>
    "a star if a patch has no cowlick when its camera fires. That becomes two if it’s "
    "{lovely_smoothness}% smooth, and three at {cover_smoothness}%, so comb it all one way."
  </p>
  <p>
    <b>"Ready! "</b>
    "fires the top camera at once, whichever way the ball faces, with no bonus or penalty. The other "
    "cameras and the gusts keep their times. It rests for a second at the start, and after each photo."
  </p>
  <shortcuts.Sheet class="wide-only" commands={commands.all}/>
}

view AssignmentsHelp() {
  <h2>"The assignments"</h2>
  <p>"Finish one with a win, and the next opens for good."</p>
  for assignment in Assignment.all {
    <p><b>{assignment.title}</b>" has {assignment.cameras}. To win: {assignment.goal}."</p>
  }
  <p>
    <b>"A scrum’s "</b>
    "cameras fire together after 40 seconds, with gusts in the first half. “Ready!” fires them all, "
    "but brings the next scrum no sooner. Their patches overlap, and a cowlick spoils every photo "
    "that it’s in. Cancel what you can, and hide the last two in a tinted blind spot. Six cameras "
    "leave none, so think about who gets them."
  </p>
  <p>
    <b>"The album "</b>
    "keeps your finest sheet for each. A win comes first, and then the most stars."
  </p>
}

view Theorem() {
  <h2>"Why always two?"</h2>
  <p>
    "Walk once round a cowlick, and watch the hair. Round a " <b class="whorls">"whorl"</b>
    " it turns a full circle with you, which counts +1. Round a " <b class="partings">"parting"</b>
    " it turns a full circle against you, which counts −1."
  </p>
  <p>
    "Now walk round the outside of the comb. The hair there hasn’t moved, so it turns just as often "
    "as it did before. Whatever the comb did inside, it can’t have changed the total."
  </p>
  <p>
    "Hair that runs from pole to pole has two whorls, and any other style can be combed from that. "
    "So every style adds up to two. Henri Poincaré proved this in 1885, and it’s known as the hairy "
    "ball theorem."
  </p>
  <p>
    "On a doughnut the total is zero, and it can be combed perfectly. Please don’t tell Ginger."
  </p>
}
