// The page's address holds the setup, so that a reload or a shared link shows the same thing.
import router
import widgets/toasts
import ./kept { kept_source }
import ./link { needs_its_file, read_setup, write_setup }
import ./setup { Setup }
import ./study

// Safari allows 100 changes of address in this long, and a held key would make more.
const safari_period = 30s

// A pause this long after each change allows 75 of them in that period.
const pause = 400ms

// So this many more can do without the pause, and keep the total under 100. A reload straight after
// a few quick clicks then loses nothing.
const max_unpaused = 20

// What the page starts with.
pub fn linked_setup() -> Setup {
  code = router.query("setup") else return Setup {}
  read_setup(code, kept: kept_source()) else Setup {}
}

task report_bad_link {
  code = router.query("setup") else return
  kept = kept_source()
  if needs_its_file(code, kept) {
    toasts.show(
      "That link needs its file, so this is the first core. Open the file, and follow the link again.",
      kind: :warning,
      duration: 20s,
    )
  } else if read_setup(code, kept: kept) is none {
    toasts.show("That link couldn't be read, so this is the first core.", kind: :warning)
  }
}

// The address is left alone until something changes, so that a damaged link can still be mended.
task follow_in_address {
  var written = study.settled, unpaused_times = List<Moment>()
  loop {
    await until study.settled != written

    // A key that's held on a slider would use up the changes that are meant for clicks.
    must_pause = moves_a_slider(written, study.settled)
    written = study.settled
    show_in_address(written)

    now = Clock.now()
    unpaused_times.retain(time => now - time < safari_period)
    if must_pause or unpaused_times.size == max_unpaused {
      await sleep(pause)
    } else {
      unpaused_times.push(now)
    }
  }
}

// Whether the depths or the minimum change within one core.
fn moves_a_slider(before: Setup, after: Setup) -> Bool {
  after.source == before.source
    and (after.choice.selection != before.choice.selection
      or after.choice.min_grains != before.choice.min_grains)
}

fn show_in_address(setup: Setup) {
  if setup == Setup {} {
    router.replace("/")
  } else {
    router.replace("/?setup={write_setup(setup)}")
  }
}
