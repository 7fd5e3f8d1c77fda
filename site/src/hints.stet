// The master's strokes, or those of a dare's sender, given away one at a time to be traced.
import icons { Icon }
import ./commands { run }
import ./game
import ./master { masters_trails }
import ./rules/hint { Hint }

const most_of_a_circle = 1300

var times_asked = 0

live trails = match game.senders_drawing {
  some(theirs) => theirs.strokes.map(stroke => stroke.trail)
  none => masters_trails(game.level)
}

task hide_for_a_new_dare {
  restart on game.dare

  hide()
}

// The very first circle is shown unasked, so that a new player has somewhere to begin.
pub live is_first_lesson =
  game.level == :garret and game.drawing.strokes.sum(stroke => stroke.cost) < most_of_a_circle

// A new dare may have fewer hints, and be drawn before they've been hidden.
live count = if @is_first_lesson { max(@times_asked, 1) } else { min(@times_asked, @trails.size) }

pub live shown = @trails[..@count].map(trail => Hint(game.plan, trail))

pub live is_asked = @times_asked > 0

pub fn ask() {
  game.forget_refusal()
  @times_asked = min(@count + 1, @trails.size)
}

pub fn hide() { @times_asked = 0 }

pub view HintButton() {
  live are_all_shown = @count == @trails.size

  if @trails.is_empty() { return }
  <button class="ghost" on.click={run(if @are_all_shown { :hide_hints } else { :hint })}>
    <Icon name={icons.book_open}/>
    if @are_all_shown {
      "Hide the hints"
    } else if @is_asked {
      "Show hint {@count + 1} of {@trails.size}"
    } else if game.level == :guest {
      "Peek at your friend's notes"
    } else {
      "Peek at your master's notes"
    }
  </button>
}
