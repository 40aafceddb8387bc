// The recovery rates and other settings of each kind of box.
import browser
import ../rules/kinds { Kind }
import ../rules/process { Curdling, Skimming }
import ../rules/units { Percent }
import ./labeled { Labeled }
import ./refusals

pub view PercentField(caption: Str, percent: Percent, on.set: Percent) {
  <Labeled caption={caption} unit="%">
    <input
      inputmode="decimal"
      aria-label={caption}
      value={percent}
      on.mount={refusals.explain(element, :percent)}
      on.change={on.set(value)}
    />
  </Labeled>
}

// `made` is what leaves by the first outlet, such as "cream".
pub view SkimmingFields(kind: Kind, made: Str, rates: Skimming, on.set: Skimming) {
  <div class="rates">
    <Labeled caption="Fat in the {made}" unit="%">
      <input
        inputmode="decimal"
        aria-label="Fat in the {made}"
        value={rates.richness}
        on.mount={refusals.explain(element, :richness)}
        on.change={on.set(Skimming { ..rates, richness: value })}
      />
    </Labeled>
    <PercentField
      caption="Fat recovered"
      percent={rates.fat_recovery}
      on.set={on.set(Skimming { ..rates, fat_recovery: value })}
    />
    <PercentField
      caption={kind.loss_name else "Loss"}
      percent={rates.loss}
      on.set={on.set(Skimming { ..rates, loss: value })}
    />
  </div>
}

pub view CurdlingFields(kind: Kind, made: Str, rates: Curdling, on.set: Curdling) {
  <div class="rates">
    <PercentField
      caption="Fat recovered"
      percent={rates.fat_recovery}
      on.set={on.set(Curdling { ..rates, fat_recovery: value })}
    />
    <PercentField
      caption="Protein recovered"
      percent={rates.protein_recovery}
      on.set={on.set(Curdling { ..rates, protein_recovery: value })}
    />
    <Labeled caption="Moisture in the {made}" unit="%">
      <input
        inputmode="decimal"
        aria-label="Moisture in the {made}"
        value={rates.moisture}
        on.mount={refusals.explain(element, :moisture)}
        on.change={on.set(Curdling { ..rates, moisture: value })}
      />
    </Labeled>
    <PercentField
      caption={kind.loss_name else "Loss"}
      percent={rates.loss}
      on.set={on.set(Curdling { ..rates, loss: value })}
    />
  </div>
}
