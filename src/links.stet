// The lines that stand for a navigation table's moves.
import ./geometry { Arrow, Screen }
import ./navigation { Navigation }
import ./routing { Board, Route, Trip }
import ./scene { Item }

// Two moves that undo each other share one link.
pub data Link { from: Size, arrow: Arrow, to: Size, is_one_way: Bool, is_override: Bool }

pub data Line { link: Link, route: Route }

// Whether the link is one of the table's moves, and is one-way if that is.
pub spec fn is_true_link(navigation: Navigation, link: Link) -> Bool {
  navigation.scene.is_usable(link.from)
    and navigation.move(link.from, link.arrow).target == link.to
    and link.is_one_way == navigation.is_one_way(link.from, link.arrow)
}

fn link_for(navigation: Navigation, from: Size, arrow: Arrow) -> Link? {
  require navigation.scene.is_usable(from)

  claim if result is some(link) {
    link.from == from and link.arrow == arrow and is_true_link(navigation, link)
  } else {
    not navigation.is_one_way(from, arrow)
  }

  move = navigation.move(from, arrow)
  to = try move.target
  is_one_way = navigation.is_one_way(from, arrow)
  if not is_one_way and arrow is :up | :left { return none }
  is_override = move.reason is :override
    or (not is_one_way and navigation.move(to, arrow.opposite()).reason is :override)
  Link { from, arrow, to, is_one_way, is_override }
}

// Whether each one-way move from this item has a link.
pub spec fn has_one_way_links(navigation: Navigation, links: [Link], from: Int) -> Bool {
  every arrow: Arrow {
    if navigation.scene.is_usable(from) and navigation.is_one_way(from, arrow) {
      any link in links { link.from == from and link.arrow == arrow }
    }
  }
}

fn links(navigation: Navigation) -> List<Link> {
  claim every link in result { is_true_link(navigation, link) }
  claim every from in 0..navigation.scene.items.size { has_one_way_links(navigation, result, from) }

  var found = List<Link>()
  for from in 0..navigation.scene.items.size {
    invariant every earlier in 0..from { has_one_way_links(navigation, found, earlier) }

    if not navigation.scene.is_usable(from) { continue }
    for arrow in Arrow.all {
      if link_for(navigation, from, arrow) is some(link) { found.push(link) }
    }
  }

  found
}

fn Link.trip(self, items: [Item]) -> Trip {
  Trip {
    from: items[@from].rect,
    arrow: @arrow,
    to: items[@to].rect,
    arrives_straight: not @is_one_way,
  }
}

// Two-way links are routed first, so that they get the straight lines.
pub fn lines(navigation: Navigation, screen: Screen) -> List<Line> {
  // **The marks.** Each line is a move of the table, and every one-way move has a line that says
  // so.
  claim every line in result { is_true_link(navigation, line.link) }
  claim every from in 0..navigation.scene.items.size {
    has_one_way_links(navigation, result.map(line => line.link), from)
  }

  items = navigation.scene.items
  var board = Board(screen, items.filter(item => item.state is not :hidden).map(item => item.rect))
  in_order = links(navigation).sorted_by(link => link.is_one_way)
  for link in in_order {
    if link.is_one_way { board.reserve_exit(link.trip(items)) }
  }

  var routed = List<Line>()
  for at, link in in_order {
    invariant routed.map(line => line.link) == in_order[..at]

    routed.push(Line { link, route: board.route(link.trip(items)) })
  }

  routed
}
