// The kiosk as a customer would work it, in one situation and one layout.
import ./design { Design, Situation }
import ./geometry { Arrow }
import ./navigation { Navigation }
import ./scene { Layout }
import ./staging

// The large parts are frozen, because the interface copies its state for every key.
pub type Preview {
  pub readonly design: Frozen<Design>,
  pub readonly situation_index: Size,
  pub readonly layout: Layout,
  pub readonly navigation: Frozen<Navigation>,
  pub readonly highlight: Size?,
}
  claim @situation_index < @design.situations.size
  claim @navigation.value
    == staging.navigate(@design.value, @design.situations[@situation_index], @layout)
  claim @navigation.scene.items.size == @design.controls.size
  claim every index, control in @design.controls {
    @navigation.scene.is_usable(index)
      == not staging.is_withdrawn(@design.situations[@situation_index], control)
  }

  // **The highlight.** It's on a control that the situation neither hides nor disables, if there is
  // one.
  claim if @highlight is some(index) {
    index < @design.controls.size
      and not staging.is_withdrawn(@design.situations[@situation_index], @design.controls[index])
  } else {
    every control in @design.controls {
      staging.is_withdrawn(@design.situations[@situation_index], control)
    }
  }

pub fn Preview.new(take design: Frozen<Design>, situation_index: Size, layout: Layout) -> Preview {
  require situation_index < design.situations.size

  claim result.design == design
    and result.situation_index == situation_index
    and result.layout == layout
  claim result.highlight == result.navigation.start

  navigation = staging.navigate(design.value, design.situations[situation_index], layout)
  Preview {
    design,
    situation_index,
    layout,
    highlight: navigation.start,
    navigation: Frozen.of(navigation),
  }
}

pub fn Preview.situation(self) -> read Situation { @design.situations[@situation_index] }

pub fn Preview.press(edit self, arrow: Arrow) {
  claim @navigation == old @navigation
  claim if old @highlight is some(from) {
    @highlight == (@navigation.value.move(from, arrow).target else from)
  }

  if @highlight is some(from) { @highlight = @navigation.value.press(from, arrow) }
}

// Does nothing if the control is hidden or disabled.
pub fn Preview.try_highlight(edit self, index: Size) {
  if @navigation.scene.is_usable(index) { @highlight = index }
}
