// A caption and a unit, around a field for a number.
pub view Labeled(caption: Str, unit: Str, children: view()) {
  <label>
    <span>{caption}</span>
    <span class="input">children()<span class="unit">{unit}</span></span>
  </label>
}
