import widgets/shortcuts { Command }
import widgets/toasts
import widgets/tooltips
import ./controls { AxisSwitch, DepthSlider, GroupButtons, MinGrainsSlider, ZoneCountSelect }
import ./diagram { Diagram, Legend, RareLine }
import ./files { FileProblem }
import ./grid { SimilarityPanel }
import ./inspector { SamplePanel }
import ./lanes { SurvivalPanel }
import ./masthead { Masthead }
import ./probe
import ./rulers { Rulers }
import ./study
import ./zone_table { ZonesPanel }

type Shortcut = undo | redo | cancel

const commands: List<Command<Shortcut>> = [
  Command { id: :undo, label: "Undo", keys: "mod+z" },
  Command { id: :redo, label: "Redo", keys: "mod+shift+z" },
  Command { id: :cancel, label: "Cancel a drag", keys: "escape" },
]

// Each of them ends any drag first, which would otherwise go on from a selection that's gone.
fn run(shortcut: Shortcut) {
  rulers.cancel_drag()
  probe.cancel_sweep()
  if shortcut == :undo { study.step_back() }
  if shortcut == :redo { study.step_forward() }
}

view Page() {
  var listener = shortcuts.Listener()

  <main on.keydown={if @listener.press(event, commands) is some(shortcut) { run(shortcut) }}>
    <Masthead/>
    <FileProblem/>
    <div class="controls">
      <GroupButtons/><DepthSlider/><MinGrainsSlider/><ZoneCountSelect/><AxisSwitch/>
    </div>
    <div class="dashboard">
      <section class="panel core-panel" aria-label="Pollen diagram">
        <Rulers/><Diagram/><RareLine/><Legend/>
      </section>
      <div class="side-panels"><SimilarityPanel/><SamplePanel/></div>
    </div>
    <SurvivalPanel/>
    <ZonesPanel/>
    <tooltips.Tooltips/>
    <toasts.ToastList/>
  </main>
}
