// The labels along one side of a chart.
import ./model/ticks { Tick }

pub type Direction = across | up

pub view AxisLabels(ticks: [Tick], direction: Direction, ...div) {
  <div class="ticks {direction.name}" ...>
    for tick in ticks key tick.label {
      match direction {
        :across => <span style.left="{tick.at * 100.0}%">{tick.label}</span>
        :up => <span style.bottom="{tick.at * 100.0}%">{tick.label}</span>
      }
    }
  </div>
}
