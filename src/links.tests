import ./samples { Sketch, sketched }
import ./staging

test "every move has exactly one link" (sketches: List<Sketch>) {
  design = sketched(sketches.first_items(12), 0)
  navigation = staging.navigate(design, design.situations[0])
  var drawn = List<(Size, Int, Size)>(), expected = List<(Size, Int, Size)>()
  for link in links(navigation) {
    drawn.push((link.from, Int(link.arrow), link.to))
    if not link.is_one_way { drawn.push((link.to, Int(link.arrow.opposite()), link.from)) }
  }

  for from in navigation.scene.usable() {
    for arrow in Arrow.all {
      if navigation.move(from, arrow).target is some(to) { expected.push((from, Int(arrow), to)) }
    }
  }

  expect drawn.sorted() == expected.sorted()
}
