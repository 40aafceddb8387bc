import widgets/shortcuts
import ../state/commands
import ./titled_dialog { TitledDialog }

pub view HelpDialog(on.close) {
  <TitledDialog title="How the sheet works" on.close={on.close()}>
    <p>
      <b>"Each morning, "</b>
      "write in the milk’s weight, fat and protein, and fix the fat to protein that you want in "
      "each vat. The sheet sets any split that’s left for it to work out, for those targets and "
      "then for any fixed weights, and follows the rest forward."
    </p>
    <p>
      <b>"As you work, "</b>
      "write your actual weights in the blanks. They never change the predictions, and nothing but "
      "you changes them. A red mark is a weight that’s light for what reached its box, beyond "
      "what that box gained in cream, curd, ricotta or butter, or a split in its other line."
    </p>
    <p>
      <b>"Fill in the rest "</b>
      "pencils a figure into each empty blank, from the weights above it. A figure stays until you "
      "type over it or clear it. It isn’t a weight, so no slip or past make goes by it."
    </p>
    <p>
      <b>"To redraw, "</b>
      "drag the knob under a tag to another box, or to bare paper for a new one. Click the knob to "
      "split or unlink its line. Click a box for its rates, and move it by dragging or with the "
      "arrow keys. On a touch screen, tap a box before you drag it."
    </p>
    <p>
      <b>"Curd and ricotta "</b>
      "follow Van Slyke’s formula: the fat and protein that are recovered, 9% more for salt and "
      "other solids, and then the moisture. The rates are only a start. Once you’ve weighed on "
      "three days, Past makes offers the moisture, fat or drying that your own weights point to."
    </p>
    <shortcuts.Sheet commands={commands.all}/>
  </TitledDialog>
}
