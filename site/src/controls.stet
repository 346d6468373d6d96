// The controls above the diagram.
import browser
import icons { Icon }
import widgets/range_slider { Range }
import ./choice { ZoneCount, max_zones }
import ./core { Span }
import ./plants { Coverage, Group }
import ./profiles { MinGrains }
import ./scale { Axis }
import ./study
import ./words { ages_of, depth_text, depths_of, longest_span_text }

pub view GroupButtons() {
  <div class="control">
    <div class="plants-head">
      <span id="sum-label" class="control-label">"Plants in the pollen sum"</span>
      <RareCheckbox/>
    </div>
    <div class="groups" role="group" aria-labelledby="sum-label">
      for group in study.flora.groups() { <GroupButton group={group}/> }
    </div>
  </div>
}

view RareCheckbox() {
  <label class="rare-box">
    <input type="checkbox" checked={study.combines_rare} on.change={study.combine_rare(checked)}/>
    "Combine rare plants"
  </label>
}

view GroupButton(group: Group) {
  live coverage = study.choice.sum.coverage(group, study.flora)

  <button
    class="plain group"
    style.--color={group.color}
    aria-pressed={pressed_state(@coverage)}
    on.click={study.toggle_group(group)}
  >
    <span class="check-mark">
      if @coverage == :whole { <Icon name={icons.check}/> }
      if @coverage == :part { <Icon name={icons.minus}/> }
    </span>
    {group.label}
  </button>
}

table pressed_state(coverage: Coverage) -> Literal {
  :whole   => "true"
  :part    => "mixed"
  :nothing => "false"
}

// This does what the rulers do, for a keyboard too.
pub view DepthSlider() {
  live step = study.traits.slider_step
  live selection = study.choice.selection
  var depths = Range { low: @step * @selection.first, high: @step * @selection.last }

  task follow_selection {
    restart on @selection, @step

    @depths = Range { low: @step * @selection.first, high: @step * @selection.last }
  }

  var thumbs = List<HTMLInputElement>()

  // A screen reader would otherwise read out a sample's number as its depth.
  task name_depths {
    restart on @selection, study.source, @thumbs.size

    for at, thumb in @thumbs {
      sample = if at == 0 { @selection.first } else { @selection.last }
      thumb.aria_value_text = "{depth_text(sample, study.core)} cm"
    }
  }

  <div class="control depths" style.--length={longest_span_text(study.core)}>
    <span class="control-label">
      <output id="selection">
        "{depths_of(@selection, study.core)}, {ages_of(@selection, study.core)}"
      </output>
    </span>
    <div class="depths-row" on.mount={@thumbs = element.query_selector_all("input")}>
      <range_slider.Slider
        aria-label="Depths"
        low_label="Top depth"
        high_label="Bottom depth"
        max={@step * study.whole_core.last}
        step={@step}
        value={edit @depths}
        on.change={study.settle()}
        on.input={study.preview_selection(Span {
          first: @depths.low / @step,
          last: @depths.high / @step,
        })}
      />
      <button
        class="small"
        disabled={@selection == study.whole_core}
        on.click={study.select(study.whole_core)}
      >
        "All depths"
      </button>
    </div>
  </div>
}

pub view MinGrainsSlider() {
  live grains: Int = study.choice.min_grains

  <label class="control">
    <span class="control-label">"Too few grains: " <output>"under {@grains}"</output></span>
    <input
      type="range"
      aria-label="Fewest grains"
      min="10"
      max="400"
      step="10"
      value={@grains}
      on.input={if MinGrains.of(value) is some(least) { study.preview_min_grains(least) }}
      on.change={study.settle()}
    />
  </label>
}

pub view ZoneCountSelect() {
  // Zero stands for no fixed number.
  live count: Int = study.choice.zone_count else 0

  <label class="control">
    <span class="control-label">"Zones"</span>
    <select value={@count} on.change={study.set_zone_count(ZoneCount.of(value))}>
      <option value="0">"Automatic"</option>
      for number in 1..=max_zones { <option value="{number}">"{number}"</option> }
    </select>
  </label>
}

pub view AxisSwitch() {
  <div class="control" role="group" aria-labelledby="axis-label">
    <span id="axis-label" class="control-label">"Plot against"</span>
    <div class="segmented">
      for axis in Axis.all {
        <button aria-pressed={study.axis == axis} on.click={study.plot_against(axis)}>
          {axis.label}
        </button>
      }
    </div>
  </div>
}
