import widgets/tooltips
import ./controls { AxisSwitch, DepthSlider, GroupButtons, MinGrainsSlider, ZoneCountSelect }
import ./diagram { Diagram, Legend }
import ./grid { SimilarityPanel }
import ./inspector { SamplePanel }
import ./lanes { SurvivalPanel }
import ./probe
import ./rulers { Rulers }
import ./study
import ./zone_table { ZonesPanel }

view Page() {
  <main
    on.keydown.escape={
      rulers.cancel_drag()
      probe.cancel_sweep()
    }
  >
    <header class="masthead">
      <hgroup>
        <h1>"Pollen Core Zones"</h1>
        <p>"{study.core.lake}, an invented core"</p>
      </hgroup>
    </header>
    <div class="controls">
      <GroupButtons/><DepthSlider/><MinGrainsSlider/><ZoneCountSelect/><AxisSwitch/>
    </div>
    <div class="dashboard">
      <section class="panel core-panel" aria-label="Pollen diagram">
        <Rulers/><Diagram/><Legend/>
      </section>
      <div class="side-panels"><SimilarityPanel/><SamplePanel/></div>
      <div class="findings"><SurvivalPanel/><ZonesPanel/></div>
    </div>
    <tooltips.Tooltips/>
  </main>
}
