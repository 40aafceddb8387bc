// The sentences that say what to do this morning, what's short, and how a weight came out.
import ../rules/links { Id, Outlet }
import ../rules/make { Make }
import ../rules/process { Side }
import ../rules/review { Reading }
import ../rules/target
import ./words { number, kg }

// What to do at a split that the sheet has worked out.
pub fn instruction(make: Make, split: Id) -> Text {
  whole = "the {kg(make.plan.flow.input_of(split).weight())} of {contents(make, split)}"
  outlets = Side.all.map(side => Outlet { station: split, side })
  if outlets.first_where(outlet => goes_to_separator(make, outlet)) is some(skimmed) {
    return "Skim {weight_on(make, skimmed)} of {whole}."
  }

  draw_off = "Draw off {weight_on(make, outlets[0])} of {whole}"
  if make.plan.served_by(split) is some(box) and not leads_to(make, outlets[0], box) {
    return "{draw_off}, and use the {weight_on(make, outlets[1])} that’s left."
  }

  "{draw_off}."
}

fn contents(make: Make, id: Id) -> Text { make.substance_in(id).label.lower_ascii() }

fn goes_to_separator(make: Make, outlet: Outlet) -> Bool {
  make.sheet.links.targets.get(outlet) is some(to) and make.kind(to) == :separator
}

fn leads_to(make: Make, outlet: Outlet, box: Id) -> Bool {
  make.sheet.links.targets.get(outlet) is some(to) and make.sheet.links.routes_from(to).has(box)
}

fn weight_on(make: Make, outlet: Outlet) -> Text { kg(make.plan.flow.stream_from(outlet).weight()) }

// What a vat or a split is short of, in few enough words to fit in its box.
pub fn what_is_short(make: Make, id: Id) -> Text? {
  if make.plan.overdraft(make.sheet, id) is some(lacking) {
    return "Short of {kg(lacking)} of {contents(make, id)}"
  }

  match try make.plan.shortage(make.sheet, id) {
    :fat(more) => "Short of {small_weight(more)} of fat"
    :protein(more) => "Short of {small_weight(more)} of protein"
    :milk => "Short of milk"
  }
}

// A shortage in a small pot mustn't be rounded to nothing.
fn small_weight(milligrams: Int) -> Text {
  if milligrams < 100_000 { "{milligrams.ceil_div(1000)} g" } else { kg(milligrams) }
}

// How near a vat came to its target, and what would make up the difference.
pub fn remedy(make: Make, vat: Id) -> Text? {
  wanted = try make.sheet.stations[vat].process.target()
  addition = match try make.plan.shortage(make.sheet, vat) {
    :milk => return "No fat or protein reaches this vat."
    :fat(more) =>
      target.cream_for(more, wanted).map(cream => "{small_weight(cream)} more of 40% cream")
    :protein(more) => "{small_weight(target.skim_for(more))} more of skim milk"
  }

  var sentences = List<Text>()
  if make.plan.flow.input_of(vat).fat_to_protein() is some(reached) {
    sentences.push("The vat gets {number(reached)}, not {wanted}.")
  }

  if addition is some(amount) { sentences.push("It would take about {amount}.") }
  if make.plan.splits_for(vat).is_empty() { sentences.push(why_no_split_helps(make, vat)) }
  sentences.join(" ")
}

fn why_no_split_helps(make: Make, vat: Id) -> Text {
  dry = make.plan.dry_splits(make.sheet, vat).map(id => make.name(id))
  match dry {
    [] => "No split is free to change that. "
      + "Leave one for the sheet to work out, before a separator or on a cream line."
    [only] => "Nothing reaches {only}."
    [.., last] => "Nothing reaches {dry[..dry.size - 1].join(", ")} or {last}."
  }
}

// How a measured weight compares with what reached its box.
pub fn finding(make: Make, reading: Reading) -> Text {
  basis = if reading.inherited() == 0 { "predicted" } else { "expected from the weights upstream" }
  expected = "the {number(reading.expected)} kg {basis}"
  size = "{number(reading.net_slip().abs())} kg"
  share = reading.slip_percent().map(percent => " ({number(percent)}%)") else ""
  comparison = match reading.verdict() {
    :close | :inherited => "within {review.tolerance_percent}% of {expected}"
    :made_up =>
      "{number(-reading.slip())} kg under {expected}, which is no slip after {gain(make, reading)}"
    :under if reading.gain_beside > 0 =>
      "{size}{share} under {expected}, beyond {gain(make, reading)}"
    :under => "{size}{share} under {expected}"
    :over => "{size}{share} over {expected}"
  }

  "{make.line_label(reading.outlet)} is {comparison}."
}

fn gain(make: Make, reading: Reading) -> Text {
  beside = Outlet { ..reading.outlet, side: reading.outlet.side.other() }
  "what the {make.line_label(beside).lower_ascii()} gained"
}

expect small_weight(1_200) == "2 g" and small_weight(100_000) == "0.10 kg"
