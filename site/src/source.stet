// Where a core comes from. One that was opened is shared by all the steps that can be undone.
import codec
import sha256
import ./core { Core }
import ./core_writer { write_core }
import ./invent { Seed, invent_core }

pub const file_prefix = "file-"

// The fingerprint stands for the core in a link. It's the same for any file with the same plants,
// groups, depths, dates and counts, whatever the file is called.
pub type Opened { fingerprint: Text, core: Core }

pub type Source = invented(Seed) | opened(Frozen<Opened>)

pub fn Source.of_file(core: Core) -> Source {
  fingerprint = codec.hex(sha256.sha256(write_core(core))[..10])
  :opened(Frozen.of(Opened { fingerprint, core }))
}

pub fn Source.core(self) -> Core {
  match self {
    :invented(seed) => invent_core(seed)
    :opened(file) => file.core
  }
}

// What a link calls it.
pub fn Source.code(self) -> Text {
  match self {
    :invented(seed) => "{seed}"
    :opened(file) => "{file_prefix}{file.fingerprint}"
  }
}
