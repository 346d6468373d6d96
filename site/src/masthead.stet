// The page's title, and the buttons that apply to all of it.
import icons { Icon }
import ./files { FileButtons }
import ./guide { Guide }
import ./headline { headline, may_have_long_name }
import ./study

pub view Masthead() {
  var is_guide_open = false

  <header class="masthead">
    <hgroup>
      <h1>"Pollen Core Zones"</h1>
      <p id="lake">{study.traits.title}</p>
    </hgroup>
    <div class="row">
      <button
        class="ghost icon"
        aria-label="Undo"
        data-tip="Undo"
        disabled={not study.can_undo}
        on.click={study.step_back()}
      >
        <Icon name={icons.undo_2}/>
      </button>
      <button
        class="ghost icon"
        aria-label="Redo"
        data-tip="Redo"
        disabled={not study.can_redo}
        on.click={study.step_forward()}
      >
        <Icon name={icons.redo_2}/>
      </button>
      <button class="ghost" on.click={@is_guide_open = true}>
        <Icon name={icons.book_open}/>"How to read it"
      </button>
      <FileButtons/>
      <button class="primary" on.click={study.take_new_core()}>
        <Icon name={icons.dices}/>"New core"
      </button>
    </div>
    <p id="headline" class.long-name={may_have_long_name(study.flora)}>
      {headline(study.core, study.choice, study.zoning, study.supports)}
    </p>
  </header>
  if @is_guide_open { <Guide on.close={@is_guide_open = false}/> }
}
