// The controls above the diagram.
import icons { Icon }
import ./plants { Coverage, Group }
import ./study

pub view GroupButtons() {
  <div class="control" role="group" aria-labelledby="sum-label">
    <span id="sum-label" class="control-label">"Plants in the pollen sum"</span>
    <div class="groups">
      for group in Group.all { <GroupButton group={group}/> }
    </div>
  </div>
}

view GroupButton(group: Group) {
  live coverage = study.choice.sum.coverage(group)

  <button
    class="plain group"
    style.--color={group.color}
    aria-pressed={pressed_state(@coverage)}
    on.click={study.toggle_group(group)}
  >
    <span class="tick">
      if @coverage == :whole { <Icon name={icons.check}/> }
      if @coverage == :part { <Icon name={icons.minus}/> }
    </span>
    {group.label}
  </button>
}

table pressed_state(coverage: Coverage) -> Literal {
  :whole   => "true"
  :part    => "mixed"
  :nothing => "false"
}
