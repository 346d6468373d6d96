// The page's title, and the buttons that apply to all of it.
import icons { Icon }
import ./study

pub view Masthead() {
  <header class="masthead">
    <hgroup>
      <h1>"Pollen Core Zones"</h1>
      <p id="lake">"{study.core.lake}, invented core no. {study.seed}"</p>
    </hgroup>
    <div class="row">
      <button
        class="ghost icon"
        aria-label="Undo"
        data-tip="Undo"
        disabled={not study.can_undo}
        on.click={study.step_back()}
      >
        <Icon name={icons.undo_2}/>
      </button>
      <button
        class="ghost icon"
        aria-label="Redo"
        data-tip="Redo"
        disabled={not study.can_redo}
        on.click={study.step_forward()}
      >
        <Icon name={icons.redo_2}/>
      </button>
      <button class="primary" on.click={study.take_new_core()}>
        <Icon name={icons.dices}/>"New core"
      </button>
    </div>
  </header>
}
