// What the visitor has asked of the trial since the last frame, and the trial's words and buttons.
import ../trial { Wish }
import ./sentence { Sentence }

var waiting: List<Wish> = []

pub fn add(wish: Wish) { @waiting.push(wish) }

pub fn take_waiting() -> List<Wish> { replace(edit @waiting, []) }

// Call this for a new bed or a new visitor, who inherits neither a trial nor a wish.
pub fn reset() {
  claim @waiting == [Wish.put_back]

  @waiting = [:put_back]
}

pub view TrialPanel(words: Str) {
  <section class="trial" aria-label="Trial">
    <p><span><Sentence text={words}/></span></p>
    <div>
      <button class="small" on.click={add(:take_all)}>"Take all"</button>
      <button class="small" on.click={add(:put_back)}>"Put back"</button>
    </div>
  </section>
}
