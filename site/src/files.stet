// The buttons that save a core as a file, and open one.
import browser
import icons { Icon }
import ./core_writer { write_core }
import ./study

fn save_core() {
  Files.download(File([write_core(study.core)], "{study.core.name} {study.seed}.csv"))
}

pub view SaveButton() {
  <button class="ghost" on.click={save_core()}><Icon name={icons.download}/>"Save core"</button>
}
