// Where the sea's mineral has gone. It's also the key to the colors of the slice's beds.
import ../grid
import ../rules/seabed { Budget }
import ./shown

table Store | label: Str {
  reef      | "Reef"
  rubble    | "Rubble"
  sand      | "Sand"
  deep      | "Slid into the deep"
}

// How far a figure in millions of cubic meters is from an amount in the budget's units, in liters.
// A millimeter over a square meter is a liter.
spec fn error_of(figure: Int, amount: Int) -> Int {
  (figure * 1_000_000 * 1000 - amount * grid.cell_meters * grid.cell_meters).abs()
}

// The budget's units as millions of cubic meters, to the nearest one.
fn volume(amount: Int) -> Int {
  claim if amount >= 0 { error_of(result, amount) <= 500_000_000 }

  (amount * grid.cell_meters * grid.cell_meters + 500_000_000) / 1_000_000_000
}

// Rounds the running total, and not each store, so that the figures on the page add up exactly.
fn volumes(budget: Budget) -> [Int; 4] {
  claim if budget.taken == budget.reef + budget.rubble + budget.sand + budget.deep {
    result[0] + result[1] + result[2] + result[3] == volume(budget.taken)
  }

  // No figure is bent by as much as one to make them add up.
  claim if budget.reef >= 0 and budget.rubble >= 0 and budget.sand >= 0 {
    error_of(result[0], budget.reef) < 1_000_000_000
      and error_of(result[1], budget.rubble) < 1_000_000_000
      and error_of(result[2], budget.sand) < 1_000_000_000
      and error_of(result[3], budget.deep) < 1_000_000_000
  }

  reef = volume(budget.reef)
  with_rubble = volume(budget.reef + budget.rubble)
  with_sand = volume(budget.reef + budget.rubble + budget.sand)
  with_deep = volume(budget.reef + budget.rubble + budget.sand + budget.deep)
  [reef, with_rubble - reef, with_sand - with_rubble, with_deep - with_sand]
}

expect volumes(Budget {
  taken: 10_000_000,
  reef: 5_000_000,
  rubble: 1_000_000,
  sand: 3_500_000,
  deep: 500_000,
}) == [18, 4, 12, 2]

pub view BudgetView() {
  live amounts = volumes(shown.budget)

  <section class="budget" aria-label="Mineral">
    <p>
      <span>"Mineral from the sea " <small class="muted">"million m³"</small></span>
      <b id="taken">{volume(shown.budget.taken).with_commas()}</b>
    </p>
    <div class="bar">
      for store in Store.all {
        <div class="store-{store.name}" style.flex-grow="{@amounts[Int(store)]}"></div>
      }
    </div>
    for store in Store.all {
      <p class="store store-{store.name}">
        {store.label}<b>{@amounts[Int(store)].with_commas()}</b>
      </p>
    }
  </section>
}
