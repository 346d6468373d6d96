// The layer over the diagram that hears the pointer and the keys. Pointing inspects a sample, and
// dragging zooms in.
import ./brush { Grip }
import ./core { Span }
import ./depth { centimeters }
import ./inspector
import ./rulers { least_drag, place_of }
import ./study

// The diagram would move under the pointer if it followed a sweep, so that waits for the release.
data Sweep { start_y: F64, grip: Grip, swept: Span? = none }

var sweep: Sweep? = none

task let_go_of_old_core {
  restart on study.source

  cancel_sweep()
}

fn press(event: PointerEvent) {
  sample = study.scale.sample_at(place_of(event))
  inspector.inspect(sample)

  // A finger drags to scroll.
  if event.button == 0 and not event.touch {
    @sweep = Sweep { start_y: event.y, grip: :sweep(sample) }
  }
}

fn follow(event: PointerEvent) {
  sample = study.scale.sample_at(place_of(event))
  inspector.inspect(sample)
  held = @sweep else return
  if held.swept is none and (event.y - held.start_y).abs() < least_drag { return }
  @sweep = Sweep { ..held, swept: held.grip.drag_to(sample, study.whole_core) }
}

// A sweep within one sample is most likely a click that slipped.
fn release() {
  held = @sweep.take() else return
  if held.swept is some(span) and span.size() > 1 { study.select(span) }
}

pub fn cancel_sweep() { @sweep = none }

pub view Probe() {
  live selection = study.choice.selection

  <div
    class="probe"
    tabindex="0"
    role="slider"
    aria-label="Sample to inspect"
    aria-orientation="vertical"
    aria-valuemin={centimeters(study.core.depth_of(@selection.first))}
    aria-valuemax={centimeters(study.core.depth_of(@selection.last))}
    aria-valuenow={centimeters(study.core.depth_of(inspector.sample))}
    on.pointerdown={press(event)}
    on.pointermove={follow(event)}
    on.pointerup={release()}
    on.pointercancel={cancel_sweep()}
    on.keydown.up.prevent={inspector.inspect(inspector.sample - 1)}
    on.keydown.down.prevent={inspector.inspect(inspector.sample + 1)}
  >
    <div class="cursor" style.top="{study.scale.middle(inspector.sample)}%"></div>
    if @sweep?.swept is some(span) and @selection.has(span.first) and @selection.has(span.last) {
      <div
        class="swept"
        style.top="{study.scale.top(span.first)}%"
        style.height="{study.scale.extent(span)}%"
      ></div>
    }
  </div>
}
