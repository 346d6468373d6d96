// The browser keeps one opened core, as the file that "Save core" would give.
import json { Json }
import ./core { Core }
import ./core_reader { read_core }
import ./core_writer { write_core }
import ./source { Source }

const key = "core"

data KeptCore { name: Text, file: Text }
KeptCore is Json { is_saved = true }

// Returns false if the browser has no room, or allows no storage.
pub fn keep(core: Core) -> Bool {
  text = json.encode(KeptCore { name: core.name, file: write_core(core) })
  Storage.get(:local, key) == text or Storage.set(:local, key, text)
}

// What's kept is checked like any file, and is as good as missing if it's been damaged.
pub fn kept_source() -> Source? {
  kept = try json.try_decode<KeptCore>(try Storage.get(:local, key))
  Source.of_file(read_core(kept.name, kept.file) catch _ { return none })
}
