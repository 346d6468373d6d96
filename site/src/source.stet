// Where a core comes from, and how the page treats an invented core and an opened one differently.
import codec
import sha256
import ./ages { Dating }
import ./core { Core }
import ./core_writer { write_core }
import ./invent { Seed, invent_core, spacing_cm }

pub const file_prefix = "file-"

// The fingerprint stands for the core in a link. It's the same for any file with the same plants,
// groups, depths, dates and counts, whatever the file is called.
pub type Opened { fingerprint: Text, core: Core }

// One that was opened is shared by all the steps that can be undone.
pub type Source = invented(Seed) | opened(Frozen<Opened>)

pub fn Source.of_file(core: Core) -> Source {
  fingerprint = codec.hex(sha256.sha256(write_core(core))[..10])
  :opened(Frozen.of(Opened { fingerprint, core }))
}

pub fn Source.core(self) -> Core {
  match self {
    :invented(seed) => invent_core(seed)
    :opened(file) => file.core
  }
}

// What a link calls it.
pub fn Source.code(self) -> Text {
  match self {
    :invented(seed) => "{seed}"
    :opened(file) => "{file_prefix}{file.fingerprint}"
  }
}

// The views ask this, and never which kind of core they have. Beyond it, the kinds differ only in
// their links, and in what "New core" carries over from them.
pub data Traits {
  title: Text,
  // The names of the files that "Save core" and "Download samples" give.
  saved_name: Text,
  samples_name: Text,
  // The dates that get a mark, if they're within the drawn core.
  marked_dates: List<Dating>,
  // How much the depth slider's value changes from one sample to the next.
  slider_step: Int,
  // Whether the browser has to keep it, for a reload or a link to show it.
  needs_keeping: Bool,
}

// It's given its own core, which would take time to invent again.
pub fn Source.traits(self, core: Core) -> Traits {
  match self {
    :invented(seed) => Traits {
      title: "{core.name}, invented core no. {seed}",
      saved_name: "{core.name} {seed}.csv",
      samples_name: "pollen-core-{seed}.csv",
      // Its first date is only the lake bed, which is today.
      marked_dates: core.ages.datings[1..],
      // Its samples are evenly spaced, so the slider can count centimeters.
      slider_step: spacing_cm,
      needs_keeping: false,
    }
    :opened(_) => Traits {
      title: core.name,
      saved_name: "{without_csv(core.name)}.csv",
      samples_name: "{without_csv(core.name)}-samples.csv",
      marked_dates: core.ages.datings,
      slider_step: 1,
      needs_keeping: true,
    }
  }
}

fn without_csv(file_name: Str) -> Str {
  (stem, ending) = file_name.cut_last('.')
  if ending?.lower_ascii() == "csv" { stem } else { file_name }
}
