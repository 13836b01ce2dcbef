// The lines that stand for a navigation table's moves.
import ./geometry { Arrow, Screen }
import ./navigation { Navigation }
import ./routing { Board, Route, Trip }
import ./scene { Item }

// Two moves that undo each other share one link.
pub data Link { from: Size, arrow: Arrow, to: Size, is_one_way: Bool, is_override: Bool }

pub data Line { link: Link, route: Route }

fn links(navigation: Navigation) -> List<Link> {
  var found = List<Link>()
  for from in navigation.scene.usable() {
    for arrow in Arrow.all {
      move = navigation.move(from, arrow)
      to = move.target else continue
      is_one_way = navigation.is_one_way(from, arrow)
      if not is_one_way and arrow is :up | :left { continue }
      is_override = move.reason is :override
        or (not is_one_way and navigation.move(to, arrow.opposite()).reason is :override)
      found.push(Link { from, arrow, to, is_one_way, is_override })
    }
  }

  found
}

fn Link.trip(self, items: [Item]) -> Trip {
  Trip {
    from: items[@from].rect,
    arrow: @arrow,
    to: items[@to].rect,
    arrives_straight: not @is_one_way,
  }
}

// Two-way links are routed first, so that they get the straight lines.
pub fn lines(navigation: Navigation, screen: Screen) -> List<Line> {
  items = navigation.scene.items
  var board = Board(screen, items.filter(item => item.state is not :hidden).map(item => item.rect))
  in_order = links(navigation).sorted_by(link => link.is_one_way)
  for link in in_order {
    if link.is_one_way { board.reserve_exit(link.trip(items)) }
  }

  in_order.map(link => Line { link, route: board.route(link.trip(items)) })
}
