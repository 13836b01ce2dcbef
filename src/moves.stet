// Decides where an arrow moves the highlight, from the overrides and the positions.
import ./geometry { Arrow }
import ./neighbors
import ./scene { Item, IndexedOverride, Scene, gains_own_override, loses_own_override }

// `set_aside` is a move by position, in place of an override whose target is hidden or disabled.
pub type Reason = position | override | set_aside

// With no target, the highlight stays where it is.
pub data Move { target: Size?, reason: Reason }

pub fn can_follow(scene: Scene, override: IndexedOverride, arrow: Arrow) -> Bool {
  override.arrow == arrow
    and (if override.target is some(target) { scene.is_usable(target) } else { true })
}

// Returns the first override that can be followed. The table's own come before the others.
fn override_to_follow(scene: Scene, item: Item, arrow: Arrow) -> IndexedOverride? {
  item.own_overrides.first_where(override => can_follow(scene, override, arrow))
    else item.overrides.first_where(override => can_follow(scene, override, arrow))
}

pub fn choose(scene: Scene, from: Size, arrow: Arrow) -> Move {
  require from < scene.items.size

  // **The highlight.** It never lands on a hidden or disabled control, even through an override.
  claim if result.target is some(target) { scene.is_usable(target) }

  // The first override that can be followed counts, and otherwise position decides.
  spec overrides = scene.items[from].own_overrides + scene.items[from].overrides
  claim (result.reason is :override)
    == overrides.any(override => can_follow(scene, override, arrow))
  claim if result.reason is :override {
    overrides.first_where(override => can_follow(scene, override, arrow))
      == IndexedOverride { arrow, target: result.target }
  } else {
    result.target == neighbors.nearest(scene, scene.items[from], arrow)
  }

  claim (result.reason is :position) == not overrides.any(override => override.arrow == arrow)

  item = scene.items[from]
  if override_to_follow(scene, item, arrow) is some(followed) {
    return Move { target: followed.target, reason: :override }
  }

  has_override =
    item.has_own_override(arrow) or item.overrides.any(override => override.arrow == arrow)
  reason: Reason = if has_override { :set_aside } else { :position }
  Move { target: neighbors.nearest(scene, item, arrow), reason }
}

// A shared override is overruled if it would decide a usable item's arrow, but the table's own
// decides it and gives a different move. Returns where that one is in the item's `overrides`.
pub fn find_overruled(scene: Scene, from: Size, arrow: Arrow) -> Size? {
  require from < scene.items.size

  // **Overruled.** It's found exactly if a shared override would make a different move once the
  // table's own was taken off, and it's the one that would.
  claim every without: Scene {
    if loses_own_override(scene, without, from, arrow) {
      shared = choose(without, from, arrow)
      is_overruled = scene.is_usable(from)
        and shared.reason is :override
        and shared.target != choose(scene, from, arrow).target
      if result is some(at) {
        is_overruled
          and scene.items[from].overrides.get(at)
            == IndexedOverride { arrow, target: shared.target }
      } else {
        not is_overruled
      }
    }
  }

  if not scene.is_usable(from) { return none }
  item = scene.items[from]
  own = try item.own_overrides.first_where(override => can_follow(scene, override, arrow))
  at = try item.overrides.find_where(override => can_follow(scene, override, arrow))
  if item.overrides[at].target == own.target { none } else { at }
}

// The moves from one control.
pub data Moves { up: Move, down: Move, left: Move, right: Move }

pub fn Moves.get(self, arrow: Arrow) -> Move {
  match arrow {
    :up => @up
    :down => @down
    :left => @left
    :right => @right
  }
}

pub fn choose_all(scene: Scene, from: Size) -> Moves {
  require from < scene.items.size

  claim every arrow: Arrow { result.get(arrow) == choose(scene, from, arrow) }

  Moves {
    up: choose(scene, from, :up),
    down: choose(scene, from, :down),
    left: choose(scene, from, :left),
    right: choose(scene, from, :right),
  }
}

// A new override changes no move but the one that it's for.
pub proof fn others_are_kept(
  before: Scene,
  after: Scene,
  owner: Size,
  override: IndexedOverride,
  from: Size,
  arrow: Arrow,
) {
  require gains_own_override(before, after, owner, override) and from < before.items.size

  claim if from != owner or arrow != override.arrow {
    choose(after, from, arrow) == choose(before, from, arrow)
  }

  neighbors.own_overrides_are_ignored(before, after, from, arrow)
}

// Whether a shared override decides the move, with none of the table's own in force before it.
pub spec fn follows_shared(scene: Scene, from: Size, arrow: Arrow) -> Bool {
  (any override in scene.items[from].overrides { can_follow(scene, override, arrow) })
    and every override in scene.items[from].own_overrides { not can_follow(scene, override, arrow) }
}

// Dropping an override changes no move but the one that it's for, nor that if a shared one decides
// it.
pub proof fn others_outlast_drop(
  before: Scene,
  after: Scene,
  owner: Size,
  dropped: Arrow,
  from: Size,
  arrow: Arrow,
) {
  require loses_own_override(before, after, owner, dropped) and from < before.items.size

  claim if from != owner or arrow != dropped or follows_shared(before, from, arrow) {
    choose(after, from, arrow) == choose(before, from, arrow)
  }

  neighbors.own_overrides_are_ignored(before, after, from, arrow)
}
