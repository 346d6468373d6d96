// The browser keeps one opened core, as the file that "Save core" would give.
import json { Json }
import ./core { Core }
import ./core_reader { read_core }
import ./core_writer { write_core }
import ./source { Source }
import ./study

const key = "core"

data KeptCore { name: Text, file: Text }
KeptCore is Json { is_saved = true }

// Returns false if the browser has no room, or allows no storage.
fn keep(core: Core) -> Bool {
  text = json.encode(KeptCore { name: core.name, file: write_core(core) })
  Storage.get(:local, key) == text or Storage.set(:local, key, text)
}

// What's kept is checked like any file, and is as good as missing if it's been damaged.
pub fn kept_source() -> Source? {
  kept = try json.try_decode<KeptCore>(try Storage.get(:local, key))
  Source.of_file(read_core(kept.name, kept.file) catch _ { return none })
}

// Whether a reload would lose the opened core that's shown.
pub var is_unkept = false

fn keep_shown_core() {
  @is_unkept = study.traits.needs_keeping and not keep(study.core)
}

// Another tab may have kept its own core since this one was last used.
task keep_on_change {
  restart on study.settled

  keep_shown_core()
}

task keep_on_return {
  loop {
    await Window.wait_for(["visibilitychange", "focus"])
    if Window.is_visible() { keep_shown_core() }
  }
}
