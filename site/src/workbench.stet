// The Spare Room's tools for furnishing, which take the place of those for drawing.
import icons { Icon }
import ./commands { run }
import ./game
import ./hand
import ./rules/imp { Breed }
import ./rules/plan { Kind }
import ./chalk_box { ToolButton }

var kind = Kind.wardrobe
var breed = Breed.grub

pub view FurnishButton() {
  <button
    on.click={run(:pick_up(if hand.job is none { :furnish(:put_down(@kind)) } else { :chalk }))}
  >
    if hand.job is none { <Icon name={icons.armchair}/> "Furnish" } else { "Done furnishing" }
  </button>
}

pub view Workbench() {
  fn choose_kind(chosen: Kind) {
    @kind = chosen
    run(:pick_up(:furnish(:put_down(chosen))))
  }

  fn choose_breed(chosen: Breed) {
    @breed = chosen
    run(:pick_up(:furnish(:add_hole(chosen))))
  }

  <div class="jobs">
    <ToolButton tool={:furnish(:put_down(@kind))}>
      <Icon name={icons.square_plus}/>"Put down"
    </ToolButton>
    <ToolButton tool={:furnish(:move)}><Icon name={icons.move}/>"Move"</ToolButton>
    <ToolButton tool={:furnish(:add_hole(@breed))}><Icon name={icons.rat}/>"Mousehole"</ToolButton>
    <ToolButton tool={:furnish(:remove)}><Icon name={icons.trash}/>"Remove"</ToolButton>
    <select
      aria-label="Kind of furniture"
      value={@kind}
      on.change={choose_kind(value)}
      on.keydown={keep_letters(event)}
    >
      for choice in Kind.all {
        <option value={choice.name}>{choice.name[..1].upper_ascii()}{choice.name[1..]}</option>
      }
    </select>
    <select
      aria-label="Breed of imp"
      value={@breed}
      on.change={choose_breed(value)}
      on.keydown={keep_letters(event)}
    >
      for choice in Breed.all { <option value={choice.name}>{choice.title}</option> }
    </select>
    <Allowance/>
  </div>
}

// In a list, B picks the bookcase, and mustn't blow out the candle.
fn keep_letters(event: KeyEvent) {
  if not event.ctrl and not event.meta { event.stop_propagation() }
}

view Allowance() {
  var typed = ""

  task follow_the_allowance {
    restart on game.plan.chalk

    show_the_allowance()
  }

  fn show_the_allowance() { @typed = "{game.plan.chalk / 10}" }

  fn submit() {
    run(:furnish(:set_chalk(@typed.trim().to_int())))
    show_the_allowance()
  }

  <form on.submit={submit()}>
    <label>
      "Inches of chalk" <input inputmode="numeric" autocomplete="off" value={edit @typed}/>
    </label>
    <button>"Set"</button>
  </form>
}
