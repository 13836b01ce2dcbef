// The state of the interface. This module knows nothing about the terminal.
import ./geometry { Screen }

pub type App { pub readonly screen: Screen = Screen {} }

pub fn App.new() -> App { App {} }
