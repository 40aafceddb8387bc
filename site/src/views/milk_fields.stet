// The morning's weight and test results for one tank.
import ../rules/links { Id }
import ../rules/process { Supply }
import ../rules/stream { Content }
import ../state/book
import ./number_field { CaptionedField }

// Typical milk from a grazing herd of cows.
table Season | label: Str | fat: Content | protein: Content {
  spring     | "Spring"   | 3.7          | 3.2
  summer     | "Summer"   | 3.9          | 3.3
  autumn     | "Autumn"   | 4.7          | 3.7
  winter     | "Winter"   | 4.5          | 3.35
}

pub view MilkFields(id: Id, name: Str, supply: Supply) {
  fn set(changed: Supply) { book.adjust(id, :tank(changed)) }

  <div class="supply">
    <CaptionedField
      caption="Weight"
      label="Weight of {name}"
      wanted={:kilograms}
      value={supply.weight}
      on.change={set(Supply { ..supply, weight: value })}
    />
    <CaptionedField
      caption="Fat"
      label="Fat in {name}"
      wanted={:content}
      value={supply.fat}
      on.change={set(Supply { ..supply, fat: value })}
    />
    <CaptionedField
      caption="Protein"
      label="Protein in {name}"
      wanted={:content}
      value={supply.protein}
      on.change={set(Supply { ..supply, protein: value })}
    />
  </div>
  <div class="seasons screen-only" role="group" aria-label="Typical cow’s milk for {name}">
    <span>"Try:"</span>
    for season in Season.all {
      typical = Supply { ..supply, fat: season.fat, protein: season.protein }
      <button
        type="button"
        class="small ghost"
        aria-pressed={supply == typical}
        data-tip="Typical cow’s milk: {season.fat}% fat, {season.protein}% protein"
        on.click={set(typical)}
      >
        {season.label}
      </button>
    }
  </div>
}
