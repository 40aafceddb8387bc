// The recovery rates and other settings of each kind of box.
import ../rules/kinds { Kind }
import ../rules/process { Curdling, Skimming }
import ./number_field { CaptionedField }
import ./terms

pub view SkimmingFields(kind: Kind, rates: Skimming, on.set: Skimming) {
  <div class="rates">
    <CaptionedField
      caption={terms.rate(kind)}
      wanted={:richness}
      value={rates.richness}
      on.change={on.set(Skimming { ..rates, richness: value })}
    />
    <CaptionedField
      caption="Fat recovered"
      wanted={:percent}
      value={rates.fat_recovery}
      on.change={on.set(Skimming { ..rates, fat_recovery: value })}
    />
    <CaptionedField
      caption={kind.loss_name else "Loss"}
      wanted={:percent}
      value={rates.loss}
      on.change={on.set(Skimming { ..rates, loss: value })}
    />
  </div>
}

pub view CurdlingFields(kind: Kind, rates: Curdling, on.set: Curdling) {
  <div class="rates">
    <CaptionedField
      caption="Fat recovered"
      wanted={:percent}
      value={rates.fat_recovery}
      on.change={on.set(Curdling { ..rates, fat_recovery: value })}
    />
    <CaptionedField
      caption="Protein recovered"
      wanted={:percent}
      value={rates.protein_recovery}
      on.change={on.set(Curdling { ..rates, protein_recovery: value })}
    />
    <CaptionedField
      caption={terms.rate(kind)}
      wanted={:moisture}
      value={rates.moisture}
      on.change={on.set(Curdling { ..rates, moisture: value })}
    />
    <CaptionedField
      caption={kind.loss_name else "Loss"}
      wanted={:percent}
      value={rates.loss}
      on.change={on.set(Curdling { ..rates, loss: value })}
    />
  </div>
}
