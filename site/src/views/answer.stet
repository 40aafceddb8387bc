// What to do for a vat's target or a split's fixed weight, and what's short.
import ../rules/links { Id }
import ../rules/make { Make }
import ./advice

pub view Answer(make: Make, box: Id) {
  short_of = advice.what_is_short(make, box)
  splits = make.plan.splits_for(box)

  <div class="answer" class.missed={short_of is not none} role="status">
    if short_of is some(headline) {
      <strong>"{headline}."</strong>
      if advice.remedy(make, box) is some(remedy) { <p>{remedy}</p> }
    } else if splits.is_empty() {
      <strong>"The milk is right as it is."</strong>
    }
    for split in splits { <strong>{advice.instruction(make, split)}</strong> }
  </div>
}
