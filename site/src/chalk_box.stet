// The stub of chalk, which wears down as it's used, and the tools that go with it.
import icons { Icon }
import ./commands { run }
import ./game
import ./hand { Tool }
import ./words { inches }
import ./workbench { Workbench }

pub view ChalkBox() {
  live left = hand.preview.chalk_left
  live percent = 100.0 * F64(@left) / F64(hand.preview.room.plan.chalk)

  <section aria-label="Chalk box">
    <h2>"Chalk left " <span id="chalk-left">"{inches(@left)} inches"</span></h2>
    <div class="groove"><div class="stub" style.width="{@percent}%"></div></div>
    if hand.job is not none { <Workbench/> }
    <div class="buttons">
      if hand.job is none { <DrawingTools/> }
      <button class="ghost" disabled={not game.visit.history.can_undo()} on.click={run(:undo)}>
        <Icon name={icons.undo_2}/>"Undo"
      </button>
      <button class="ghost" disabled={not game.visit.history.can_redo()} on.click={run(:redo)}>
        <Icon name={icons.redo_2}/>"Redo"
      </button>
      <button
        class="ghost"
        disabled={game.drawing.strokes.is_empty()}
        data-tip="Rub out everything"
        on.click={run(:sweep)}
      >
        <Icon name={icons.brush_cleaning}/>"Sweep"
      </button>
    </div>
  </section>
}

view DrawingTools() {
  <ToolButton tool={:chalk} data-tip="Draw freehand" data-tip-keys="C">
    <Icon name={icons.signature}/>"Chalk"
  </ToolButton>
  <ToolButton tool={:ruler} data-tip="Draw straight lines" data-tip-keys="R">
    <Icon name={icons.ruler}/>"Ruler"
  </ToolButton>
  <ToolButton tool={:rag} data-tip="Rub out a stroke" data-tip-keys="E">
    <Icon name={icons.eraser}/>"Rag"
  </ToolButton>
  <ToolButton tool={:thumb} data-tip="Rub out a bit of a stroke" data-tip-keys="T">
    <Icon name={icons.fingerprint_pattern}/>"Thumb"
  </ToolButton>
}

pub view ToolButton(tool: Tool, children: view(), ...button) {
  <button class="tool" aria-pressed={hand.tool == tool} on.click={run(:pick_up(tool))} ...>
    children()
  </button>
}
