import ./model
import ./samples { Sketch, sketched }
import ./staging

test "every move has exactly one link" (sketch: Sketch) {
  for kiosk in model.kiosks(sketched(sketch)) {
    navigation = staging.navigate(kiosk.design, kiosk.situation(), kiosk.layout)
    var drawn = List<(Size, Int, Size)>(), expected = List<(Size, Int, Size)>()
    for link in links(navigation) {
      drawn.push((link.from, Int(link.arrow), link.to))
      if not link.is_one_way { drawn.push((link.to, Int(link.arrow.opposite()), link.from)) }
    }

    for from in navigation.scene.usable() {
      for arrow in Arrow.all {
        if navigation.move(from, arrow).target is some(to) { expected.push((from, Int(arrow), to)) }
      }
    }

    expect drawn.sorted() == expected.sorted()
  }
}

test "each line runs from its control to the one that the model moves to" (sketch: Sketch) {
  for kiosk in model.kiosks(sketched(sketch)) {
    navigation = staging.navigate(kiosk.design, kiosk.situation(), kiosk.layout)
    for line in lines(navigation, kiosk.design.screen) {
      (from, arrow) = (kiosk.design.controls[line.link.from].name, line.link.arrow)
      to = kiosk.target(from, arrow) else panic("a line stands for a move")
      expect line.route[0].cell.next(arrow.opposite()).is_in(kiosk.rect(from))
      expect line.route[line.route.size - 1].cell.is_in(kiosk.rect(to))
    }
  }
}
