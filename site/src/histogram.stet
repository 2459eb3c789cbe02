// A histogram of one measure, which shows the selection in front of all the particles.
import icons { Icon }
import widgets/range_slider { Range }
import ./address { write_step }
import ./atlas
import ./axis_labels { AxisLabels }
import ./brushing
import ./drawing/bars { bars, chart_height, class_outline, total_outline }
import ./model/axis { Axis, extent }
import ./model/measure { Measure }
import ./model/thumbs { thumbs }
import ./physics/fate { Fate }

pub view Histogram(measure: Measure) {
  live axis = atlas.axis_of(measure)

  <div class="histogram" id="chart-{measure.name}">
    <header>
      <h3>{measure.label}</h3>
      if atlas.filter.brush(measure) is some(brush) {
        <span class="range">"{measure.number(brush.low)} to {measure.with_unit(brush.high)}"</span>
        <button
          class="plain clear"
          aria-label="Clear the {measure.label.lower_ascii()} brush"
          on.click={atlas.set_brush(measure, none)}
        >
          <Icon name={icons.x}/>
        </button>
      } else {
        <span class="muted">{measure.hint}</span>
      }
    </header>
    <div class="chart">
      <Bars axis={@axis}/>
      if extent(measure, atlas.orbits) is none {
        <p class="muted">"No particle on this map has one."</p>
      }
    </div>
    <BrushSlider axis={@axis}/>
    <AxisLabels class="values" direction={:across} ticks={@axis.ticks(5)}/>
  </div>
}

fn chosen_share(axis: Axis) -> F64? { axis.share(try axis.measure.read(try atlas.chosen_orbit)) }

view Bars(axis: Axis) {
  live everything = bars(axis, atlas.orbits)
  live selected = bars(axis, atlas.selected)
  live tallest = @everything.map(bar => bar.total()).max() else 0
  live chosen = chosen_share(axis)

  <svg
    viewBox="0 0 {axis.bins.size} {chart_height}"
    preserveAspectRatio="none"
    role="img"
    aria-label="{axis.measure.label} histogram"
    on.pointerdown={brushing.press(event, axis.measure)}
    on.pointermove={brushing.move(event)}
    on.pointerup={if brushing.release(event) { atlas.set_brush(axis.measure, none) }}
    on.pointercancel={brushing.interrupt(event)}
  >
    if atlas.brushed_bins(axis.measure) is some(bins) {
      <rect class="brush" x={bins.low} width={bins.size()} height={chart_height}/>
    }
    <path class="left-out" d={total_outline(@everything, @tallest)}/>
    for fate in Fate.all {
      <path class="bars {fate.name}" d={class_outline(@selected, fate, @tallest)}/>
    }
    if @chosen is some(share) {
      <path class="chosen" d="M{share * F64(axis.bins.size)} 0v{chart_height}"/>
    }
  </svg>
}

// The slider lets a keyboard set the brush.
view BrushSlider(axis: Axis) {
  live shown = thumbs(axis, atlas.filter)
  var edges = Range { low: 0, high: 0 }

  fn show_brush() { @edges = Range { low: @shown.low, high: @shown.high } }

  task follow_brush {
    restart on @shown

    show_brush()
  }

  fn apply() {
    if @edges.low != @shown.low {
      atlas.move_thumb(axis.measure, :least, @edges.low)
    } else {
      atlas.move_thumb(axis.measure, :greatest, @edges.high)
    }

    // A thumb that was pushed up against the other goes back.
    show_brush()
    write_step(run: axis.measure.name)
  }

  <range_slider.Slider
    class="slider"
    aria-label="{axis.measure.label} brush"
    low_label="Least {axis.measure.label.lower_ascii()}"
    high_label="Greatest {axis.measure.label.lower_ascii()}"
    max={axis.bins.size}
    value={edit @edges}
    on.input={apply()}
  />
}
