// The tools for the young mist.
import icons { Icon }
import widgets/menus
import ../mist/shapes { Shape }
import ../physics/gravity { Gravity }
import ../state/challenge
import ../state/easel { Tool }

pub view Toolbox() {
  <div class="toolbox panel" role="group" aria-label="Tools">
    <ToolButton tool={:gather} label="Gather" tip="Draw matter together, to grow a filament">
      <Icon name={icons.shrink}/>
    </ToolButton>
    <ToolButton tool={:spread} label="Spread" tip="Push matter apart, to grow a void">
      <Icon name={icons.expand}/>
    </ToolButton>
    <ToolButton tool={:thumb} label="Thumb" tip="Press a whorl of ripples">
      <Icon name={icons.fingerprint_pattern}/>
    </ToolButton>
    <ToolButton tool={:slide} label="Slide" tip="Drag or pinch to move the view">
      <Icon name={icons.hand}/>
    </ToolButton>
    <button
      class="ghost icon"
      aria-label="Undo"
      data-tip="Undo"
      disabled={not easel.can_undo}
      on.click={easel.undo_change()}
    >
      <Icon name={icons.undo_2}/>
    </button>
    <button class="ghost" on.click={easel.start_afresh()}>
      <Icon name={icons.dices}/>"Fresh mist"
    </button>
    <ShapeMenu/>
    <GravityChoice/>
  </div>
}

view GravityChoice() {
  <div class="gravity" role="group" aria-label="Gravity">
    <span aria-hidden="true">"Gravity"</span>
    <div class="segmented">
      for gravity in Gravity.all {
        <button aria-pressed={easel.gravity == gravity} on.click={easel.choose_gravity(gravity)}>
          {gravity.label}
        </button>
      }
    </div>
  </div>
}

view ShapeMenu() {
  <menus.Menu class="ghost">
    view label() {
      <Icon name={icons.heart}/>
      "Grow a shape"
    }
    for shape in Shape.all {
      <menus.RadioItem checked={challenge.shape == shape} on.click={challenge.choose(shape)}>
        {shape.label}
      </menus.RadioItem>
    }
    <menus.RadioItem checked={challenge.shape is none} on.click={challenge.choose(none)}>
      "None"
    </menus.RadioItem>
  </menus.Menu>
}

view ToolButton(tool: Tool, label: Str, tip: Str, children: view()) {
  <button
    class="ghost"
    aria-pressed={easel.tool == tool}
    data-tip={tip}
    on.click={easel.choose(tool)}
  >
    children()
    {label}
  </button>
}
