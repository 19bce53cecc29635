// The assignments to choose from, each with what the player has to show for it.
import icons { Icon }
import ../rules/assignments { Assignment }
import ../rules/reviews { most_stars }
import ../state/album
import ../state/game

pub view Assignments() {
  <ul class="assignments" aria-label="Assignments">
    for assignment in Assignment.all {
      <li><AssignmentCard assignment={assignment}/></li>
    }
  </ul>
}

view AssignmentCard(assignment: Assignment) {
  live standing = album.standing(assignment)
  live is_open = album.is_open(assignment)

  <button
    class="plain assignment {assignment.name}"
    aria-pressed={game.chosen == assignment}
    disabled={not @is_open}
    on.click={game.choose(assignment)}
  >
    <b>{assignment.title}</b>
    if @standing.is_won {
      <span class="mark won"><Icon name={icons.trophy}/>" Won"</span>
    } else if not @is_open {
      <span class="mark"><Icon name={icons.lock}/>" Locked"</span>
    }
    <small>"To win: {assignment.goal}."</small>
    if not @is_open and assignment.previous() is some(opener) {
      <small>"Win {opener.title} to open it."</small>
    }
    if @standing.best_stars > 0 {
      <small>"Your best is {@standing.best_stars} of {most_stars} stars."</small>
    } else if @is_open {
      <small>"No stars yet."</small>
    }
  </button>
  if album.sheet(assignment) is some(sheet) {
    <button
      class="small album"
      aria-label="Album: {assignment.title}"
      on.click={game.open(:album(sheet))}
    >
      "Album"
    </button>
  }
}
