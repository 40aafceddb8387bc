// Small drawings of the equipment and of what it makes, each 40 units square.
import ../rules/kinds { Kind }
import ../rules/substances { Substance }

// A product is drawn as the substance that's in it.
pub view Picture(kind: Kind, substance: Substance = :cheese) {
  <svg class="picture" viewBox="0 0 40 40" aria-hidden="true" data-substance={substance.name}>
    match kind {
      :tank => {
        <path class="steel" d="M15 7h10v6l5 6v17H10V19l5-6z"/>
        <path class="milk" d="M10 23h20v8H10z"/>
        <path class="steel" d="M13 4h14v3H13z"/>
        <path d="M13 15c-6-3-8 3-3 5M27 15c6-3 8 3 3 5"/>
      }
      :split => {
        <path class="steel" d="M16 4h8v12h6q6 0 6 6v9h-8v-7H12v7H4v-9q0-6 6-6h6z"/>
        <circle class="copper" cx="20" cy="20" r="5.5"/>
        <path d="M16 20h8M20 16v8M8 34v3M32 34v3"/>
      }
      :separator => {
        <path class="milk" d="M8 4h24q-1 10-12 10T8 4z"/>
        <path class="steel" d="M16 14h8v12l4 10H12l4-10z"/>
        <path d="M16 18 6 21v3M24 22l10 3v3"/>
        <path class="fat" d="M6 27q-5 7 0 7t0-7z"/>
        <path d="M34 31v5"/>
      }
      :vat => {
        <path class="steel" d="M3 16v10q0 8 17 8t17-8V16z"/>
        <ellipse class="milk" cx="20" cy="16" rx="17" ry="6"/>
        <path d="m22 17 9-14M8 32v5M32 32v5"/>
        <path class="fat" d="M10 14h4v4h-4z"/>
      }
      :kettle => {
        <path class="copper" d="M7 16h26q3 19-13 19T7 16z"/>
        <path d="M4 16h32M14 12q-3-3 0-5t0-4M20 12q-3-3 0-5t0-4M26 12q-3-3 0-5t0-4"/>
        <path d="M12 33l-2 4M28 33l2 4"/>
      }
      :churn => {
        <path class="wood" d="M14 14h12l4 23H10z"/>
        <path d="M20 14V3M16 3h8M13 20h14M11 31h18M20 20v11"/>
      }
      :cave => {
        <path class="steel" d="M4 36V20a16 16 0 0 1 32 0v16z"/>
        <rect class="fat" x="13" y="14" width="14" height="7" rx="3"/>
        <rect class="fat" x="10" y="28" width="20" height="8" rx="3"/>
        <path d="M4 21h32"/>
      }
      :product => <Goods substance={substance}/>
      :loss => {
        <path class="wood" d="M3 21h34l-5 12H8z"/>
        <path class="steel" d="M20 3q-10 13 0 13t0-13z"/>
        <path d="m11 33-2 4M29 33l2 4"/>
      }
    }
  </svg>
}

view Goods(substance: Substance) {
  match substance {
    :curd | :cheese => {
      <path class="goods" d="M3 19 25 7q11 3 12 12v14H3z"/>
      <path d="M3 19h34"/>
      <circle cx="12" cy="26" r="2.5"/>
      <circle cx="27" cy="27" r="2"/>
    }
    :butter => {
      <path class="milk" d="M2 28h36l-4 5H6z"/>
      <path class="goods" d="m7 17 7-6h19v12l-6 5H7z"/>
      <path d="M7 17h20v11M27 17l6-6"/>
    }
    :ricotta => {
      <path class="goods" d="M8 18q1-11 12-11t12 11z"/>
      <path class="wood" d="M5 18h30l-5 16H10z"/>
      <path d="m13 18 2 16M20 18v16M27 18l-2 16M8 26h24"/>
    }
    :milk | :skim | :cream | :whey | :spent_whey | :buttermilk | :blend => {
      <path class="goods" d="M16 7h8v5l5 8v16H11V20l5-8z"/>
      <path class="copper" d="M15 3h10v4H15z"/>
      <path d="M11 23h18M11 30h18"/>
    }
  }
}
