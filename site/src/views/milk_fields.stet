// The morning's weight and test results for one tank.
import browser
import ../rules/links { Id }
import ../rules/process { Supply }
import ../rules/stream { Content }
import ../state/book
import ./labeled { Labeled }
import ./refusals

// Typical milk from a grazing herd of cows.
table Season | label: Str | fat: Content | protein: Content {
  spring     | "Spring"   | 3.7          | 3.2
  summer     | "Summer"   | 3.9          | 3.3
  autumn     | "Autumn"   | 4.7          | 3.7
  winter     | "Winter"   | 4.5          | 3.35
}

pub view MilkFields(id: Id, name: Str, supply: Supply) {
  fn set(changed: Supply) { book.adjust(id, :tank(changed)) }

  <div class="figures">
    <Labeled caption="Weight" unit="kg">
      <input
        inputmode="decimal"
        aria-label="Weight of {name}"
        value={supply.weight}
        on.mount={refusals.explain(element, :kilograms)}
        on.change={set(Supply { ..supply, weight: value })}
      />
    </Labeled>
    <Labeled caption="Fat" unit="%">
      <input
        inputmode="decimal"
        aria-label="Fat in {name}"
        value={supply.fat}
        on.mount={refusals.explain(element, :content)}
        on.change={set(Supply { ..supply, fat: value })}
      />
    </Labeled>
    <Labeled caption="Protein" unit="%">
      <input
        inputmode="decimal"
        aria-label="Protein in {name}"
        value={supply.protein}
        on.mount={refusals.explain(element, :content)}
        on.change={set(Supply { ..supply, protein: value })}
      />
    </Labeled>
  </div>
  <div class="seasons screen-only" role="group" aria-label="Typical cow’s milk for {name}">
    <span>"Try:"</span>
    for season in Season.all {
      typical = Supply { ..supply, fat: season.fat, protein: season.protein }
      <button
        type="button"
        class="small ghost"
        aria-pressed={supply == typical}
        data-tip="Typical cow’s milk: {season.fat}% fat, {season.protein}% protein"
        on.click={set(typical)}
      >
        {season.label}
      </button>
    }
  </div>
}
