// Opening a core from a file, and saving one.
import browser
import icons { Icon }
import uploads
import ./core_reader { read_core }
import ./core_writer { write_core }
import ./kept
import ./study

// Why the last file that was tried wasn't opened.
var problem: Text? = none

action open_core(file: File) {
  restart if running

  @problem = none
  name = Files.name(file)
  bytes = await Files.read_bytes(file) else {
    @problem = "{name} wasn't opened. The browser couldn't read it."
    return
  }

  core = read_core(name, bytes) catch refusal {
    @problem = "{name} wasn't opened. {refusal.sentence()}"
    return
  }

  study.show_opened(core)
}

fn save_core() {
  Files.download(File([write_core(study.core)], study.traits.saved_name))
}

pub view FileButtons() {
  <uploads.FileButton
    class="ghost"
    accept=".csv,text/csv"
    multiple={false}
    on.files={for file in value { open_core(file) }}
  >
    <Icon name={icons.folder_open}/>"Open core"
  </uploads.FileButton>
  <button class="ghost" on.click={save_core()}><Icon name={icons.download}/>"Save core"</button>
}

pub view FileProblem() {
  if kept.is_unkept {
    <div class="alert warning">
      <p role="alert">
        "This browser can't keep {study.core.name}, so you'll have to open it again after a reload."
      </p>
    </div>
  }
  if @problem is some(message) {
    <div id="file-problem" class="alert danger">
      <p role="alert">{message}</p>
      <button class="small" on.click={@problem = none}>"Dismiss"</button>
    </div>
  }
}
