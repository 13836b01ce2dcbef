// Decides where an arrow moves the highlight, from the overrides and the positions.
import ./geometry { Arrow }
import ./neighbors
import ./scene { Item, Jump, Scene, adds_own_jump, drops_own_jump }

// `set_aside` is a move by position, in place of an override whose target is hidden or disabled.
pub type Reason = position | override | set_aside

// With no target, the highlight stays where it is.
pub data Move { target: Size?, reason: Reason }

pub fn can_follow(scene: Scene, jump: Jump, arrow: Arrow) -> Bool {
  jump.arrow == arrow and (if jump.target is some(target) { scene.is_usable(target) } else { true })
}

// Returns the first jump that can be followed. The table's own come before the others.
fn jump_to_follow(scene: Scene, item: Item, arrow: Arrow) -> Jump? {
  item.own_jumps.first_where(jump => can_follow(scene, jump, arrow))
    else item.jumps.first_where(jump => can_follow(scene, jump, arrow))
}

pub fn choose(scene: Scene, from: Size, arrow: Arrow) -> Move {
  require from < scene.items.size

  // **The highlight.** It never lands on a hidden or disabled control, even through an override.
  claim if result.target is some(target) { scene.is_usable(target) }

  // The first override that can be followed counts, and otherwise position decides.
  spec jumps = scene.items[from].own_jumps + scene.items[from].jumps
  claim (result.reason is :override) == jumps.any(jump => can_follow(scene, jump, arrow))
  claim if result.reason is :override {
    jumps.first_where(jump => can_follow(scene, jump, arrow))
      == Jump { arrow, target: result.target }
  } else {
    result.target == neighbors.nearest(scene, scene.items[from], arrow)
  }

  claim (result.reason is :position) == not jumps.any(jump => jump.arrow == arrow)

  item = scene.items[from]
  if jump_to_follow(scene, item, arrow) is some(followed) {
    return Move { target: followed.target, reason: :override }
  }

  has_jump = item.has_own_jump(arrow) or item.jumps.any(jump => jump.arrow == arrow)
  reason: Reason = if has_jump { :set_aside } else { :position }
  Move { target: neighbors.nearest(scene, item, arrow), reason }
}

// A shared override is overruled if it would decide a usable item's arrow, but the table's own
// decides it and gives a different move. Returns where that one is in the item's `jumps`.
pub fn find_overruled(scene: Scene, from: Size, arrow: Arrow) -> Size? {
  require from < scene.items.size

  // **Overruled.** It's found exactly if a shared override would make a different move once the
  // table's own was taken off, and it's the one that would.
  claim every without: Scene {
    if drops_own_jump(scene, without, from, arrow) {
      shared = choose(without, from, arrow)
      is_overruled = scene.is_usable(from)
        and shared.reason is :override
        and shared.target != choose(scene, from, arrow).target
      if result is some(at) {
        is_overruled and scene.items[from].jumps.get(at) == Jump { arrow, target: shared.target }
      } else {
        not is_overruled
      }
    }
  }

  if not scene.is_usable(from) { return none }
  item = scene.items[from]
  own = try item.own_jumps.first_where(jump => can_follow(scene, jump, arrow))
  at = try item.jumps.find_where(jump => can_follow(scene, jump, arrow))
  if item.jumps[at].target == own.target { none } else { at }
}

// The moves from one control.
pub data Moves { up: Move, down: Move, left: Move, right: Move }

pub fn Moves.get(self, arrow: Arrow) -> Move {
  match arrow {
    :up => @up
    :down => @down
    :left => @left
    :right => @right
  }
}

pub fn choose_all(scene: Scene, from: Size) -> Moves {
  require from < scene.items.size

  claim every arrow: Arrow { result.get(arrow) == choose(scene, from, arrow) }

  Moves {
    up: choose(scene, from, :up),
    down: choose(scene, from, :down),
    left: choose(scene, from, :left),
    right: choose(scene, from, :right),
  }
}

// A new jump changes no move but the one that it's for.
pub proof fn others_are_kept(
  before: Scene,
  after: Scene,
  owner: Size,
  jump: Jump,
  from: Size,
  arrow: Arrow,
) {
  require adds_own_jump(before, after, owner, jump) and from < before.items.size

  claim if from != owner or arrow != jump.arrow {
    choose(after, from, arrow) == choose(before, from, arrow)
  }

  neighbors.jumps_are_ignored(before, after, from, arrow)
}

// Whether a shared override decides the move, with none of the table's own in force before it.
pub spec fn follows_shared(scene: Scene, from: Size, arrow: Arrow) -> Bool {
  (any jump in scene.items[from].jumps { can_follow(scene, jump, arrow) })
    and every jump in scene.items[from].own_jumps { not can_follow(scene, jump, arrow) }
}

// Dropping a jump changes no move but the one that it's for, nor that if a shared one decides it.
pub proof fn others_outlast_drop(
  before: Scene,
  after: Scene,
  owner: Size,
  dropped: Arrow,
  from: Size,
  arrow: Arrow,
) {
  require drops_own_jump(before, after, owner, dropped) and from < before.items.size

  claim if from != owner or arrow != dropped or follows_shared(before, from, arrow) {
    choose(after, from, arrow) == choose(before, from, arrow)
  }

  neighbors.jumps_are_ignored(before, after, from, arrow)
}
