# Reviews

The four bugs here, and the split that was named the worst slip, have since been fixed. README.md
gives the rest under "Limits".

## 2027-01-08, of commit 0f6745b

I worked the built page in Chromium, with real keys and clicks, and found two bugs. Each input starts
from an empty book and "Tomme, butter and ricotta", unless it says otherwise. Weights are in kg.

### Bug 1: with the whey weighed and not the curd, the cave is blamed for curd that never existed

**Input.** Write 500 for the whey and 61.13 for the cheese, which is just its prediction.

**Right answer.** The only slip is the whey's 16.92, at Tomme vat. Light whey is no reason for more
curd: for this whey, case 5 of the ticket gives 66.44 of curd and 61.13 of cheese. README.md too says
that a gain in curd counts once it's weighed.

**What it did.** It says "The yield slipped most at Cave. Cheese is 15.56 kg (20.29%) under the
76.69 kg expected from the weights upstream", and "Unaccounted loss at Cave: 15.56 kg". The whey is
marked −16.92 as well, so the same kilograms go missing twice. Fill in the rest then puts 66.44 on the
curd's line, and the blame stays. Past makes lists 83.36 as having gone into the cave, and after three
such days offers "Use 26.67%" for its drying, where the cheese was just right for 8%.

A whey that's within 1%, and gets a ✓, is enough to make or hide a slip:
- Whey 515 and cheese 61.13 give "The yield slipped most at Cave", by 1.76.
- Cheese 57.50 alone is a slip of 5.94% at the cave. With whey 521 too, it says "Nothing that you’ve
  weighed has slipped."

### Bug 2: Ctrl+Z in a blank turns a filled figure into a measured weight

**Input.** Press Fill in the rest. Type 64.10 over the curd's 66.44, and press Enter. With the cursor
still in that blank, press Ctrl+Z to take it back, and then Tab. Clearing the blank in place of typing
64.10 does the same.

**Right answer.** The 66.44 is a filled figure again, as it is after the Undo button. She never
weighed or typed it. README.md says that a figure never passes for a weight, and that an offered rate
comes only from measured weights. Help lists this key as Undo.

**What it did.** The 66.44 is saved as a weight, with a ✓, and is still one after a reload. The next
morning, Past makes lists that day for Tomme vat, as weighed 66.44 with an own rate of 46.00%. After
three such days it says "Tomme vat already has 46.00%, the median of the 3 marked makes", though no
curd was weighed.

### For the owner to decide

README.md or the ticket allows each of these, but each could hurt.

- **One weighing can make an offer by itself.** Write 60 for the curd. Twice over, save a backup,
  change the notes and add that backup. The next morning, Past makes lists the one day three times,
  and offers "Use 40.20%".
- **A target can be called short when both vats could have theirs.** Separate all of 1,000 kg at 4.20%
  fat and 3.35% protein. Leave a split on the cream and one on the skim milk for the sheet to work
  out. Draw both off to a vat at 1.63, and send the rest to one at 1.19. The second is "Short of
  1.09 kg of fat", as the first is kept at 221.22. Drawing off 20% of the cream and 15% of the skim
  milk meets both, with 155 in the first. Nothing tells her that a smaller first batch would do. Of
  500 random sheets of two or three vats whose targets could all be met, 30 were called short. Each
  kept its first vat heavier than in the known answer, as the rule on halves would.
- **A vat with no target can be emptied without a warning.** One that shared its skim milk with a vat
  that was short of protein got 0.00.
- **A filed sheet may not add up, and doesn't say so.** Fill in the rest, and type 60 over the curd.
  The cheese made from it stays at 61.13, which is more than the curd.
- **Many vats freeze the page.** When they share their cream and skim milk and one is short, working
  the sheet out took 1 second with five vats, 5 with six, 13 with eight and 31 with ten.

### What else I tried, and found right

- 300 random sheets, with rates at their limits, up to 100,000 kg a tank and a quarter of the lines
  weighed. All 3,360 lines' predictions and figures agreed with a separate model, the totals balanced,
  and filling changed no weight or prediction.
- The brie recipe with targets from 0.01 to 50 and too little milk, and a link that makes a loop.
- Numbers written in English, German and French, and Backspace and Ctrl+Z with a dialog open.
- Filling or deleting a sheet in one tab while typing in another.
- A backup of 1,500 sheets, added twice and saved again. Also one that's cut short, one with a loop,
  and one from before there were figures.
- Printing to A4, long notes, and a screen 390 pixels wide.

## 2027-01-08, a second look, of commit 077c8bf

The code is the same, so the two bugs above are still open. I worked the built page in Chromium,
looking where the first review didn't, and found two more. The inputs start as they do above.

### Bug 3: Ctrl+Z in one field rubs out a weight that she measured in another

**Input.** Write 64.10 for the curd, press Enter, and press Fill in the rest. Click in the whey's
blank, and type nothing. Press Ctrl+Z to take the filling back, and then Tab. Clicking in Notes or in
the milk's weight does the same.

**Right answer.** The eleven figures go and the 64.10 stays, as in case 2 of the ticket, since Help
lists this key as Undo. That's what it does if she hasn't clicked in a field. Doing nothing would be
fair too, as she hasn't typed in this one.

**What it did.** The cursor jumped to the curd's blank and emptied it, and Tab saved that. The day's
only weight was gone, with its slip, and the eleven figures stayed. It was the same after a reload.
The Undo button brings the weight back, but only before the reload.

It's the same key as in bug 2, but README.md warns only of a figure that becomes a weight, and this
needs no figures. Write 70 for the curd, press Winter, click in the whey's blank and press Ctrl+Z. The
70 goes, and the winter milk stays.

### Bug 4: a fixed weight is called short when the sheet's own settings are what starve it

**Input.** Separate all of 600 kg at 4.20% fat and 3.35% protein. Put a split on the cream and one on
the skim milk, and leave both for the sheet to work out. Pour what they draw off into a third split,
which draws off a weight of 500 for a vat with a target of 1.00.

**Right answer.** The vat gets 500 at 1.00, and nothing is short. Drawing off 45 of the cream and 498
of the skim milk does that, as the page agrees when those are typed in. README.md says "Fixing a
split's weight is how to choose a size."

**What it did.** It says "Short of 171.72 kg of milk", and gives the vat 328.28. Yet it chose to draw
off only 27.20 of the cream and 301.08 of the skim milk, and leaves 270.52 standing. Asking for 400
gets the same 328.28. Fixing the skim milk's split does work, but nothing tells her that.

It happens on the tomme too. Split the skim milk's line, and then the cream's, and have the cream's
split draw off a weight of 30. It says to skim 231.54, and "Short of 6.10 kg of cream". Skimming 300
gives the 30, with the vat still at 1.00.

### For the owner to decide

- **A split that lost nothing can be named as the worst slip, ahead of a real one.** Write 120 for the
  milk drawn off, 480 for the milk left and 63 for the curd. All 600 is there, but it says "The yield
  slipped most at Milk to skim", by 7.91%. The vat's 4.26 (6.33%) gets only its mark. A test asks for
  this, though README.md's table allows for "a gain that was weighed beside it" with no exception.
- **After a backup is added, a new tab opens on the older copy of today's sheet.** Write 610 for the
  milk, and save a backup. Change the milk to 650, write 70 for the curd, and add the backup. A new tab
  shows 610 and no weights, so her work looks lost. It's in the make book, under the same title and day.
- **Bug 1 isn't only the whey's.** Butter of 6.00 is a slip of 6.69% at the churn. Write 117.50 for the
  skim milk too, which gets a ✓, and it says "Nothing that you’ve weighed has slipped." README.md warns
  only of the whey and the cave.

### What else I tried, and found right

- 800 random steps with the mouse and keys on the four recipes, half of them under See it all. No other
  edit changed a weight or a figure, and the totals always agreed. Undoing them all, redoing them all
  and reloading each gave the right sheet.
- 4,581 targets that could be met, on the tomme with one more split of a fixed weight. No vat was called
  short. In 16 the fixed weight was, as in bug 4.
- Past makes on days built from a known rate, for each vat, kettle, churn and cave in the recipes. All
  24 offers, once used, predicted just the weight that was written.
- A full disk, which is reported. A tab that was frozen, or left and returned to by Back, while another
  wrote on its sheet. A weight that's still being typed at a drag by touch, or at Next morning.
- Dates that are half typed, impossible or in 9999, and time zones from −11 to +14. Retyping a figure
  and sliding a target in six locales. Odd numbers such as `64,10` and `1e2`, and odd text in Notes.
- Paging, sorting and deleting in the make book. Clearing a figure and pressing the disabled button.
- Printing the grana on A4, the brie on Letter, and the tomme from a phone.
