// Travel's controls, under the slice.
import icons { Icon }
import ../rules/travel { Terminus, Time, longest_time, shortest_time }
import ../state/studio
import ./slider { Slider }

pub view TravelBar() {
  live now = studio.patch.travel

  <section class="travel-bar" aria-label="Trip">
    <div class="cluster">
      <label>
        <input
          type="checkbox"
          role="switch"
          checked={@now.is_on}
          on.change={studio.switch_travel(checked)}
        />
        "Travel"
      </label>
      <div class="segmented" role="group" aria-label="Which end to set">
        for terminus in Terminus.all {
          <button
            class="small for-{terminus.name}"
            aria-pressed={@now.is_on and terminus == studio.chosen}
            disabled={not @now.is_on}
            on.click={studio.choose(terminus)}
          >
            <Icon name={if terminus == :start { icons.circle } else { icons.circle_dashed }}/>
            {terminus.label}
          </button>
        }
      </div>
    </div>
    <div class="cluster timing">
      <Slider
        label="Time"
        position={position_of(@now.time)}
        reading="{(F64(@now.time) / 100.0).to_fixed(2)} s"
        least={position_of(shortest_time)}
        most={position_of(longest_time)}
        is_disabled={not @now.is_on}
        on.slide={studio.adjust_time(time_at(value))}
      />
      <label>
        <input
          type="checkbox"
          role="switch"
          checked={@now.returns}
          disabled={not @now.is_on}
          on.change={studio.switch_return(checked)}
        />
        "Return"
      </label>
    </div>
  </section>
}

// Past a second the slider's steps are five times as long, which leaves room for the plucks.
fn time_at(position: Int) -> Time {
  if position <= 100 { position } else { 100 + 5 * (position - 100) }
}

fn position_of(time: Time) -> Int {
  if time <= 100 { time } else { 100 + (time - 100) / 5 }
}
