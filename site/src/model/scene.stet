// All that someone can set, and how it's written in the page's address.
import ../physics/fate { Fate }
import ../physics/flower { Tolerance }
import ../physics/particle { Conditions, Heading, Launch, Momentum, Radius }
import ./energy_text { read_energy, write_energy }
import ./grid { Grid, home }
import ./measure { Measure }
import ./selection { Filter }
import ./span { Span }

// Links that people have saved depend on `in_link`.
pub table Tab    | label: Str       | in_link: Str {
  paths          | "Paths"          | "paths"
  orbit_table    | "Table"          | "list"
  periodic_table | "Periodic table" | "periodic"
}

pub data Scene {
  grid: Grid = home,
  launch: Launch = Launch { radius: 12, heading: :inward },
  tolerance: Tolerance = 5,
  filter: Filter = Filter {},
  chosen: Conditions = Conditions { energy: 0.9688, momentum: 383_750 },
  is_squeezed: Bool = false,
  is_close_up: Bool = false,
  tab: Tab = :paths,
}

// The query string, which has just the settings that differ from the first screen's.
pub fn Scene.query(self) -> Text {
  usual = Scene {}.settings()
  @settings().filter(setting => not usual.has(setting)).join("&")
}

fn Scene.settings(self) -> List<Text> {
  var all: List<Text> = [
    "rows={write_span(:energy, @grid.energies.span())}",
    "columns={write_span(:momentum, @grid.momenta.span())}",
    "radius={@launch.radius}",
    "heading={@launch.heading.name}",
    "tolerance={@tolerance}",
    "hide={@filter.hidden.map(fate => fate.name).join("_")}",
    "flowers={@filter.only_flowers}",
    "borderline={@filter.only_borderline}",
    "e={write_energy(@chosen.energy)}",
    "l={Measure.momentum.number(@chosen.momentum)}",
    "root={@is_squeezed}",
    "closeup={@is_close_up}",
    "tab={@tab.in_link}",
  ]
  for measure in Measure.all {
    if @filter.brush(measure) is some(span) {
      all.push("{measure.name}={write_span(measure, span)}")
    }
  }

  all
}

fn write_span(measure: Measure, span: Span) -> Text {
  "{measure.number(span.low)}_{measure.number(span.high)}"
}

// A setting that's missing or can't be read is as it is on the first screen.
pub fn Scene.read(query: Str) -> Scene {
  usual = Scene {}
  Scene {
    grid: Grid.covering(
      read_span(:energy, setting(query, "rows")) else home.energies.span(),
      read_span(:momentum, setting(query, "columns")) else home.momenta.span(),
    ),
    launch: Launch {
      radius: Radius.of(setting(query, "radius").to_int() else 0) else usual.launch.radius,
      heading: Heading.from_name(setting(query, "heading")) else usual.launch.heading,
    },
    tolerance: Tolerance.of(setting(query, "tolerance").to_int() else 0) else usual.tolerance,
    filter: read_filter(query),
    chosen: read_chosen(query, usual.chosen),
    is_squeezed: setting(query, "root") == "true",
    is_close_up: setting(query, "closeup") == "true",
    tab: Tab.all.first_where(tab => tab.in_link == setting(query, "tab")) else usual.tab,
  }
}

fn read_filter(query: Str) -> Filter {
  var filter = Filter {
    hidden: Fate.all.filter(fate => setting(query, "hide").contains(fate.name)),
    only_flowers: setting(query, "flowers") == "true",
    only_borderline: setting(query, "borderline") == "true",
  }

  for measure in Measure.all {
    filter.set_brush(measure, read_span(measure, setting(query, measure.name)))
  }

  filter
}

fn read_chosen(query: Str, usual: Conditions) -> Conditions {
  energy = read_energy(setting(query, "e"))
  momentum = Momentum.of(Measure.momentum.parse(setting(query, "l")) else -1)
  Conditions { energy: energy else usual.energy, momentum: momentum else usual.momentum }
}

fn read_span(measure: Measure, text: Str) -> Span? {
  (low, high) = text.cut('_')
  Span.between(try measure.parse(low), try measure.parse(try high))
}

fn setting(query: Str, name: Str) -> Text {
  for part in query.split('&') {
    if part.strip_prefix("{name}=") is some(value) { return value }
  }

  ""
}
