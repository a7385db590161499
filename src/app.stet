// The state of the interface.
import ./design { Design }
import ./editor { Editor }

pub data App { editor: Editor }

pub fn App.new(take design: Design) -> App { App { editor: Editor.new(design) } }
