// The suitcase's controls.
import widgets/range_slider { Range }

import ./courier
import ./dials { SailDiagram, ThrowDial }
import ./plan { Setting, max_throw, max_wait }
import ./sail { max_tilt }
import ./touch

const days_a_shift = 10

// In a small window, the chart is above the controls and may be out of sight.
pub fn toss() {
  courier.toss()
  Window.scroll_into_view("stage")
}

pub view Planner() {
  <section class="suitcase" aria-label="The suitcase">
    <fieldset disabled={courier.is_in_flight}>
      <legend>"The throw"</legend>
      // This comes first, to be next to the chart even where that isn't pinned to the top.
      <Control setting={:leaves} label="Leaves day" unit="" low={0} high={max_wait} step={1}/>
      <div class="throw">
        <ThrowDial/>
        <Control setting={:speed} label="Strength" unit="m/s" low={0} high={max_throw} step={50}/>
        <Control setting={:heading} label="Direction" unit="°" low={-180} high={180} step={5}/>
      </div>
    </fieldset>
    <fieldset disabled={courier.is_in_flight}>
      <legend>"The sail"</legend>
      <SailDiagram tilt={courier.plan.tilt}/>
      <Control setting={:tilt} label="Tilt" unit="°" low={-max_tilt} high={max_tilt} step={1}/>
    </fieldset>
    <fieldset disabled={courier.is_in_flight}>
      <legend>"The timer"</legend>
      <Timer/>
    </fieldset>
    <button class="primary toss" disabled={courier.is_in_flight} on.click={toss()}>
      if courier.is_in_flight { "Locked, and in flight" } else { "Toss the suitcase" }
    </button>
  </section>
}

// A setting's number field, over its slider.
view Control(setting: Setting, label: Str, unit: Str, low: Int, high: Int, step: Int) {
  <div>
    <NumberField setting={setting} label={label} unit={unit}/>
    <touch.Slider
      class="setting-slider"
      aria-label="{label} slider"
      low={low}
      high={high}
      step={step}
      at={courier.plan.get(setting)}
      on.slide={courier.set(setting, value)}
    />
  </div>
}

// This waits for the whole number, since a half-typed day could push the other day along.
view NumberField(setting: Setting, label: Str, unit: Str = "") {
  <label class="figure">
    <span>{label}</span>
    <input
      type="number"
      aria-label={label}
      value={courier.plan.get(setting)}
      on.change={courier.set(setting, value)}
    />
    if not unit.is_empty() { <span class="unit">{unit}</span> }
  </label>
}

view Timer() {
  <div class="ends">
    <NumberField setting={:opens} label="Opens after"/>
    <NumberField setting={:folds} label="Folds after"/>
  </div>
  <touch.RangeSlider
    aria-label="Days after the toss that the sail is open"
    low_label="Opening slider"
    high_label="Folding slider"
    high={courier.chart.last_day}
    at={Range { low: courier.plan.opens, high: courier.plan.folds }}
    on.slide={
      if value.low != courier.plan.opens { courier.set(:opens, value.low) }
      if value.high != courier.plan.folds { courier.set(:folds, value.high) }
    }
  />
  <div class="ends">
    <button
      class="small"
      disabled={courier.plan.opens == 0}
      on.click={courier.shift_timer(-days_a_shift)}
    >
      "Both earlier"
    </button>
    <span class="span">{(courier.plan.folds - courier.plan.opens).with_noun("day", "days")}</span>
    <button
      class="small"
      disabled={courier.plan.folds == courier.chart.last_day}
      on.click={courier.shift_timer(days_a_shift)}
    >
      "Both later"
    </button>
  </div>
}
