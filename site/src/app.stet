import ./controls { AxisSwitch, GroupButtons, MinGrainsSlider, ZoneCountSelect }
import ./diagram { Diagram, Legend }
import ./study

view Page() {
  <main>
    <header class="masthead">
      <hgroup>
        <h1>"Pollen Core Zones"</h1>
        <p>"{study.core.lake}, an invented core"</p>
      </hgroup>
    </header>
    <div class="controls"><GroupButtons/><MinGrainsSlider/><ZoneCountSelect/><AxisSwitch/></div>
    <div class="dashboard">
      <section class="panel core-panel" aria-label="Pollen diagram"><Diagram/><Legend/></section>
    </div>
  </main>
}
