// The controls above the diagram.
import icons { Icon }
import ./choice { ZoneCount, max_zones }
import ./plants { Coverage, Group }
import ./profiles { MinGrains }
import ./scale { Axis }
import ./study

pub view GroupButtons() {
  <div class="control" role="group" aria-labelledby="sum-label">
    <span id="sum-label" class="control-label">"Plants in the pollen sum"</span>
    <div class="groups">
      for group in Group.all { <GroupButton group={group}/> }
    </div>
  </div>
}

view GroupButton(group: Group) {
  live coverage = study.choice.sum.coverage(group)

  <button
    class="plain group"
    style.--color={group.color}
    aria-pressed={pressed_state(@coverage)}
    on.click={study.toggle_group(group)}
  >
    <span class="tick">
      if @coverage == :whole { <Icon name={icons.check}/> }
      if @coverage == :part { <Icon name={icons.minus}/> }
    </span>
    {group.label}
  </button>
}

table pressed_state(coverage: Coverage) -> Literal {
  :whole   => "true"
  :part    => "mixed"
  :nothing => "false"
}

pub view MinGrainsSlider() {
  live grains: Int = study.choice.min_grains

  <label class="control">
    <span class="control-label">"Too few grains: " <output>"under {@grains}"</output></span>
    <input
      type="range"
      aria-label="Fewest grains"
      min="10"
      max="400"
      step="10"
      value={@grains}
      on.input={if MinGrains.of(value) is some(least) { study.set_min_grains(least) }}
    />
  </label>
}

pub view ZoneCountSelect() {
  // Zero stands for no fixed number.
  live count: Int = study.choice.zone_count else 0

  <label class="control">
    <span class="control-label">"Zones"</span>
    <select value={@count} on.change={study.set_zone_count(ZoneCount.of(value))}>
      <option value="0">"Automatic"</option>
      for number in 1..=max_zones { <option value="{number}">"{number}"</option> }
    </select>
  </label>
}

pub view AxisSwitch() {
  <div class="control" role="group" aria-labelledby="axis-label">
    <span id="axis-label" class="control-label">"Plot against"</span>
    <div class="segmented">
      for axis in Axis.all {
        <button aria-pressed={study.axis == axis} on.click={study.plot_against(axis)}>
          {axis.label}
        </button>
      }
    </div>
  </div>
}
