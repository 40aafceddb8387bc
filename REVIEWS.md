# Reviews

## 2027-01-08, of commit 0f6745b

I worked the built page in Chromium, with real keys and clicks, and found two bugs. Each input starts
from an empty book and "Tomme, butter and ricotta", unless it says otherwise. Weights are in kg.

### Bug 1: with the whey weighed and not the curd, the cave is blamed for curd that never existed

**Input.** Write 500 for the whey and 61.13 for the cheese, which is just its prediction.

**Right answer.** The only slip is the whey's 16.92, at Tomme vat. Light whey is no reason for more
curd: for this whey, case 5 of the ticket gives 66.44 of curd and 61.13 of cheese. README.md too says
that a gain in curd counts once it's weighed.

**What it did.** It says "The yield slipped most at Cave. Cheese is 15.56 kg (20.29%) under the
76.69 kg expected from the weights upstream", and "Unaccounted loss at Cave: 15.56 kg". The whey is
marked −16.92 as well, so the same kilograms go missing twice. Fill in the rest then puts 66.44 on the
curd's line, and the blame stays. Past makes lists 83.36 as having gone into the cave, and after three
such days offers "Use 26.67%" for its drying, where the cheese was just right for 8%.

A whey that's within 1%, and gets a ✓, is enough to make or hide a slip:
- Whey 515 and cheese 61.13 give "The yield slipped most at Cave", by 1.76.
- Cheese 57.50 alone is a slip of 5.94% at the cave. With whey 521 too, it says "Nothing that you’ve
  weighed has slipped."

### Bug 2: Ctrl+Z in a blank turns a filled figure into a measured weight

**Input.** Press Fill in the rest. Type 64.10 over the curd's 66.44, and press Enter. With the cursor
still in that blank, press Ctrl+Z to take it back, and then Tab. Clearing the blank in place of typing
64.10 does the same.

**Right answer.** The 66.44 is a filled figure again, as it is after the Undo button. She never
weighed or typed it. README.md says that a figure never passes for a weight, and that an offered rate
comes only from measured weights. Help lists this key as Undo.

**What it did.** The 66.44 is saved as a weight, with a ✓, and is still one after a reload. The next
morning, Past makes lists that day for Tomme vat, as weighed 66.44 with an own rate of 46.00%. After
three such days it says "Tomme vat already has 46.00%, the median of the 3 marked makes", though no
curd was weighed.

### For the owner to decide

README.md or the ticket allows each of these, but each could hurt.

- **One weighing can make an offer by itself.** Write 60 for the curd. Twice over, save a backup,
  change the notes and add that backup. The next morning, Past makes lists the one day three times,
  and offers "Use 40.20%".
- **A target can be called short when both vats could have theirs.** Separate all of 1,000 kg at 4.20%
  fat and 3.35% protein. Leave a split on the cream and one on the skim milk for the sheet to work
  out. Draw both off to a vat at 1.63, and send the rest to one at 1.19. The second is "Short of
  1.09 kg of fat", as the first is kept at 221.22. Drawing off 20% of the cream and 15% of the skim
  milk meets both, with 155 in the first. Nothing tells her that a smaller first batch would do. Of
  500 random sheets of two or three vats whose targets could all be met, 30 were called short. Each
  kept its first vat heavier than in the known answer, as the rule on halves would.
- **A vat with no target can be emptied without a warning.** One that shared its skim milk with a vat
  that was short of protein got 0.00.
- **A filed sheet may not add up, and doesn't say so.** Fill in the rest, and type 60 over the curd.
  The cheese made from it stays at 61.13, which is more than the curd.
- **Many vats freeze the page.** When they share their cream and skim milk and one is short, working
  the sheet out took 1 second with five vats, 5 with six, 13 with eight and 31 with ten.

### What else I tried, and found right

- 300 random sheets, with rates at their limits, up to 100,000 kg a tank and a quarter of the lines
  weighed. All 3,360 lines' predictions and figures agreed with a separate model, the totals balanced,
  and filling changed no weight or prediction.
- The brie recipe with targets from 0.01 to 50 and too little milk, and a link that makes a loop.
- Numbers written in English, German and French, and Backspace and Ctrl+Z with a dialog open.
- Filling or deleting a sheet in one tab while typing in another.
- A backup of 1,500 sheets, added twice and saved again. Also one that's cut short, one with a loop,
  and one from before there were figures.
- Printing to A4, long notes, and a screen 390 pixels wide.
