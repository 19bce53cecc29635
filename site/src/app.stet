import ./state/ball
import ./state/held_keys
import ./views/stage { Mirror, Stage }
import ./views/tally { Tally }

// A hidden tab gets no frames, and no more than this much time passes for it.
const longest_frame_seconds = 0.25

task keep_time {
  var last_frame = await Window.next_frame()
  loop {
    now = await Window.next_frame()
    seconds = min((now - last_frame) / 1000.0, longest_frame_seconds)
    last_frame = now
    held_keys.advance(seconds)
    ball.advance(seconds)
  }
}

view Page() {
  <main class="studio dark" on.keydown={held_keys.press(event)} on.keyup={held_keys.release(event)}>
    <header><h1>"The Last " <em>"Two"</em> " Cowlicks"</h1></header>
    <Stage/>
    <aside class="count"><Mirror/><Tally/></aside>
  </main>
}
