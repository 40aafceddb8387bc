// A caption and a unit, around a field for a number.
import ../state/typing

pub view Labeled(caption: Str, unit: Str, children: view()) {
  <label>
    <span>{caption}</span>
    <span key={typing.fresh_starts} class="input">children()<span class="unit">{unit}</span></span>
  </label>
}
