// What the visitor has asked of the trial since the last frame, and the trial's words and buttons.
import ../trial { Request }
import ./sentence { Sentence }

var waiting: List<Request> = []

pub fn add(request: Request) { @waiting.push(request) }

pub fn take_waiting() -> List<Request> { replace(edit @waiting, []) }

// Call this for a new bed or a new visitor, who inherits neither a trial nor a wish.
pub fn reset() {
  claim @waiting == [Request.wish(:put_back)]

  @waiting = [:wish(:put_back)]
}

pub view TrialPanel(words: Str) {
  <section class="trial" aria-label="Trial">
    <p><span><Sentence text={words}/></span></p>
    <div>
      <button class="small" on.click={add(:wish(:take_all))}>"Take all"</button>
      <button class="small" on.click={add(:wish(:put_back))}>"Put back"</button>
    </div>
  </section>
}
