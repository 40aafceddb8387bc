// Whether the milk in a vat has the balance of fat to protein that's wanted, and what's short if
// not.
import ./stream { Stream }
import ./units { Milligrams, Ratio }

// With `milk`, there's nothing to balance.
pub type Shortage = fat(Milligrams) | protein(Milligrams) | milk

// How far the fat is above the target, in hundredths of a milligram.
spec fn surplus(fat: Int, protein: Int, target: Ratio) -> Int { 100 * fat - target.units * protein }

// A few drops, which are shown as 0.00 kg, have whatever ratio their rounding left them with.
pub fn is_too_little(milk: Stream) -> Bool {
  (milk.fat == 0 and milk.protein == 0) or units.kilograms(milk.weight()) == 0
}

pub fn shortage(milk: Stream, target: Ratio) -> Shortage? {
  // A target is met just when there's milk to show, and its ratio, as it's shown, is the target.
  spec has_milk = milk.exact_weight() >= 5000 and milk.fat + milk.protein > 0
  claim (result is none) == (has_milk and milk.fat_to_protein() == target)

  // What's said to be short would reach the target, and a milligram less wouldn't.
  claim if result is some(:fat(more)) {
    surplus(milk.fat + more - 1, milk.protein, target)
      < 0
      <= surplus(milk.fat + more, milk.protein, target)
  }

  claim if result is some(:protein(more)) {
    surplus(milk.fat, milk.protein + more, target)
      <= 0
      < surplus(milk.fat, milk.protein + more - 1, target)
  }

  claim (result is some(:milk)) == not has_milk

  if is_too_little(milk) { return :milk }
  if milk.fat_to_protein() == target { return none }
  fat_needed = (milk.protein * target.units).ceil_div(100)
  if fat_needed > milk.fat { return :fat(fat_needed - milk.fat) }
  :protein((milk.fat * 100).ceil_div(target.units) - milk.protein)
}

// The cream that makes up a shortage of fat, if it has 40% fat and 2% protein. No amount of it will
// do for a target that's as rich as the cream itself.
pub fn cream_for(fat: Milligrams, target: Ratio) -> Milligrams? {
  spare_fat = 4000 - 2 * target.units
  if spare_fat <= 0 { none } else { units.scaled(fat, units.hundred_percent, spare_fat) }
}

// The skim milk that makes up a shortage of protein, if it has 3.5% of that.
pub fn skim_for(protein: Milligrams) -> Milligrams { units.scaled(protein, 1000, 35) }

expect cream_for(370, 1.5) == 1000 and cream_for(370, 20) is none
expect skim_for(70) == 2000
expect shortage(Stream.tested(1000, 4, 3), 1.33) is none
expect shortage(Stream.tested(1000, 4, 3), 1.5) == Shortage.fat(5_000_000)
expect shortage(Stream.tested(1000, 4, 3), 1.25) == Shortage.protein(2_000_000)
expect shortage(Stream.tested(1000, 4, 0), 2) == Shortage.protein(20_000_000)
expect shortage(Stream.tested(0, 4, 3), 1) == Shortage.milk
expect shortage(Stream { fat: 150, protein: 150, serum: 4699 }, 1) == Shortage.milk
expect shortage(Stream { fat: 150, protein: 150, serum: 4700 }, 1) is none
