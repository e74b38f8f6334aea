// What a tap on a tile does.
import ./play
import ./selection

// Dragging always swaps. A tool is for those who can't drag or would rather not.
pub type Tool = turn | swap | pin
pub var tool = Tool.turn

pub fn use_tool(chosen: Tool) {
  @tool = chosen
  selection.put_down()
}

pub fn tap(spot: Int) {
  if selection.picked is not none { return pick(spot) }
  match @tool {
    :turn => play.make(:turn(spot, 1))
    :swap => pick(spot)
    :pin => play.toggle_pin(spot)
  }
}

// Picks a tile up, or swaps it with the one that's been picked. Picking it twice puts it down.
pub fn pick(spot: Int) {
  if selection.picked is some(first) { return play.make(:swap(first, spot)) }
  if play.game.is_pinned(spot) { return selection.refuse(:pinned(spot)) }
  if not play.is_won { selection.pick_up(spot) }
}
