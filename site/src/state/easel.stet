// The mist, the tools that change it, and the gravity that it will grow under.
import shading { Vec2 }
import extra/undo
import ../mist/brushes
import ../mist/mist { Mist }
import ../physics/gravity { Gravity }
import ./clock

const thumb_radius: F32 = 70

// The last tool moves the view, and leaves the mist alone.
pub type Tool = gather | spread | thumb | slide

// Whatever draws a stroke: the mouse or a real finger, the keyboard's Space, or the tour.
pub type Finger = pointer(id: Int) | keyboard | tour

pub var tool = Tool.gather
pub var mist = Mist.opening()
pub var gravity = Gravity.ours

// This goes up whenever the mist or gravity changes, so that their history is worked out again.
pub var revision = 0

var earlier_mists = undo.History<Mist>.new(max_steps: 50)

// Several people may smudge at once. This has where each one's finger last dabbed.
var strokes = Map<Finger, Vec2>()

pub live can_undo = @earlier_mists.can_undo()
pub live is_drawing = clock.is_at_start and not @strokes.is_empty()
live depth: F32 = if @tool == :spread { -1 } else { 1 }

pub fn choose(new_tool: Tool) { @tool = new_tool }

// A universe has one gravity all through its history, so a new one begins at the start.
pub fn choose_gravity(new_gravity: Gravity) {
  claim @gravity == new_gravity
  claim (@revision == old @revision) == (old @gravity == new_gravity)
  claim if old @gravity != new_gravity { clock.time == 0.0 and clock.goal == 0 }
  claim @mist == old @mist and identical(@earlier_mists, old @earlier_mists)

  if new_gravity == @gravity { return }
  @gravity = new_gravity
  @revision += 1
  clock.reset()
}

pub fn press(finger: Finger, at: Vec2) {
  begin_change()
  if @tool == :thumb {
    return brushes.thumbprint(edit @mist.imprint, at, thumb_radius)
  }

  begin_stroke(finger, at)
}

// The stroke is undone along with the change that came before it.
pub fn begin_stroke(finger: Finger, at: Vec2) {
  brushes.dab(edit @mist.imprint, at, @depth)
  @strokes[finger] = at
  @revision += 1
}

pub fn drag(finger: Finger, to: Vec2) {
  from = @strokes.get(finger) else return
  @strokes[finger] = brushes.stroke(edit @mist.imprint, from, to, @depth)
  @revision += 1
}

pub fn lift(finger: Finger) { _ = @strokes.swap_remove(finger) }

// Wipes away every mark, and gives chance another throw.
pub fn start_afresh() {
  claim @gravity == old @gravity

  begin_change()
  @mist = Mist { seed: Random.below(1_000_000) }
}

// This ends any strokes, since the rest of them would belong to no step.
pub fn undo_change() {
  claim @gravity == old @gravity

  @strokes.clear()
  if @earlier_mists.undo(edit @mist) { @revision += 1 }
}

// This ends any strokes too, which would spoil the mist that's put back.
pub fn restore(kept: Mist) {
  claim @mist == kept and @strokes.is_empty()
  claim (@revision == old @revision) == (old @mist == kept)
  claim if old @mist == kept { identical(@earlier_mists, old @earlier_mists) }

  @strokes.clear()
  if kept == @mist { return }
  begin_change()
  @mist = kept
}

fn begin_change() {
  @earlier_mists.record(@mist)
  @revision += 1
}
