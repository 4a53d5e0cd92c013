// The mine's figures.
import ../world { Figures }

pub view Ledger(figures: Figures) {
  <dl class="ledger">
    <div><dt>"Working faces"</dt><dd>{figures.faces.with_commas()}</dd></div>
    <div><dt>"Cuts refused"</dt><dd class="amber">{figures.refused.with_commas()}</dd></div>
    <div><dt>"Salt hauled"</dt><dd class="rose">"{figures.hauled.with_commas()} t"</dd></div>
    <div><dt>"+ in the ground"</dt><dd>"{figures.tonnes_in_ground().with_commas()} t"</dd></div>
    <div>
      <dt>"= always"</dt><dd>"{(figures.hauled + figures.tonnes_in_ground()).with_commas()} t"</dd>
    </div>
  </dl>
}
