// The museum's label for the exhibit.
import widgets/dialog

pub view About(children: view(), on.close, on.key) {
  <dialog.Dialog
    class="about"
    aria-label="Why old mine plans look like lace"
    on.close={on.close()}
    on.keydown={on.key()}
  >
    // The browser scrolls to whatever has the focus, and the first control is at the far end.
    <h2 tabindex="-1" autofocus>"Why old mine plans look like lace"</h2>
    <p>
      "Miners can't see into rock. So they drive narrow galleries along the folds and across them, "
      "and learn from the walls where the salt is good. That makes the " <b>"net"</b> "."
    </p>
    <p>
      "Where the walls are rich, they carve away the blocks between the galleries. That makes the "
      <b class="rose">"ribbons"</b> ", which follow the folded seams."
    </p>
    <p>
      "But a roof can only span so far. A cut is refused if it would leave any roof too far from the "
      "middle of a solid block, 6 m square. The pillars that stay are the "
      <b class="amber">"eyelets"</b>
      ", close together under weak rock and far apart under strong."
    </p>
    <h3>"Your part"</h3>
    <p>
      "Your pointer is a lantern. It shows you the hidden bed, and the miners near it hurry toward it. "
      "Click or drag to stake out a road. Scroll or pinch to look closer, and move about with two "
      "fingers or the right button."
    </p>
    <p>
      "Click the rock, or press R with the lantern on it, and your road ends in a round chamber, "
      "24\u{a0}m across. The miners dig no others, so that's your mark on the plan. Under a weak "
      "roof, even a chamber keeps some pillars."
    </p>
    <p>
      "Does a pillar really have to stay? Click one, or press T with the lantern on it, to take it "
      "away in imagination. You'll see the salt that you'd win, and the roof that would fall. The "
      "real mine is never harmed."
    </p>
    <details><summary>"Keys"</summary>children()</details>
    <button class="primary" on.click={on.close()}>"Back to the mine"</button>
  </dialog.Dialog>
}
