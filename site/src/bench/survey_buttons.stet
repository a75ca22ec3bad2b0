// The survey's two rows of buttons: the pens under the grid, and the edits among the tools.
import icons { Icon }
import ../drawing/grid { MarkIcon }
import ../drawing/pencil { PencilIcon }
import ../landmarks
import ./commands { Command, Pen, Revision }

pub view Edits(is_tracing: Bool, can_undo: Bool, can_redo: Bool, on.revise: Revision) {
  <div id={landmarks.edits} class="edits">
    <button
      class="small icon"
      aria-label="Undo"
      aria-disabled={not can_undo}
      on.click={on.revise(:undo)}
    >
      <Icon name={icons.undo_2}/>
    </button>
    <button
      class="small icon"
      aria-label="Redo"
      aria-disabled={not can_redo}
      on.click={on.revise(:redo)}
    >
      <Icon name={icons.redo_2}/>
    </button>
    <button class="small" on.click={on.revise(:wipe)}><Icon name={icons.eraser}/>"Wipe"</button>
    if not is_tracing {
      <button class="small" on.click={on.revise(:flag_the_rest)}>
        <Icon name={icons.flag}/>"Flag the rest"
      </button>
    }
  </div>
}

pub view Pens(in_hand: Pen, is_tracing: Bool, on.run: Command) {
  <div class="pens" role="group" aria-label="Pens and paper">
    for choice in Pen.all {
      <button
        aria-pressed={choice == in_hand}
        aria-disabled={is_tracing and choice == :flag}
        on.click={on.run(:pick(choice))}
      >
        if is_tracing and choice != :flag {
          <PencilIcon is_shaded={choice == :shade}/>
        } else {
          <MarkIcon mark={choice.mark}/>
        }
        {choice.label}
      </button>
    }
    <button class="trace" on.click={on.run(:trace_or_lift)}>
      <Icon name={icons.layers_2}/>
      if is_tracing { "Lift" } else { "Trace" }
    </button>
  </div>
}
