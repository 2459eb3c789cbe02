// The size of the selection and of each class in it, with the switches that narrow it.
import ./atlas
import ./model/selection { Filter }
import ./physics/fate { Fate }

pub view Counts() {
  <section class="counts" aria-label="Selection" style.--digits={"{atlas.orbits.size}".size}>
    <p class="total" role="status">
      <b>{atlas.selected.size.with_commas()}</b>
      " of {atlas.orbits.size.with_commas()} particles"
    </p>
    <div class="switches classes" role="group" aria-label="Classes to show">
      for fate in Fate.all {
        <Switch
          label={fate.label}
          count={atlas.counts.count(fate)}
          is_on={not atlas.filter.hidden.has(fate)}
          on.switch={atlas.show_class(fate, value)}
          class={fate.name}
        />
      }
    </div>
    <div class="switches marks" role="group" aria-label="Marks to keep">
      <Switch
        label="Only flowers"
        count={atlas.counts.flowers}
        is_on={atlas.filter.only_flowers}
        on.switch={atlas.show_only_flowers(value)}
        class="flower"
      />
      <Switch
        label="Only borderline"
        count={atlas.counts.borderline}
        is_on={atlas.filter.only_borderline}
        on.switch={atlas.show_only_borderline(value)}
        class="borderline"
      />
    </div>
    <button
      class="ghost small"
      disabled={atlas.filter == Filter {}}
      on.click={atlas.clear_filter()}
    >
      "Select all"
    </button>
  </section>
}

view Switch(label: Str, count: Int, is_on: Bool, on.switch: Bool, ...label) {
  <label ...>
    <input type="checkbox" aria-label={label} checked={is_on} on.change={on.switch(checked)}/>
    <span>"{label} "</span>
    <b>{count.with_commas()}</b>
  </label>
}
