// What the visitor has chosen, and the buttons that choose it.
import icons { Icon }
import url
import widgets/shortcuts { Command, Listener }
import ../picture/picture { Look }
import ./about { About }
import ./stage { StageKeys }

pub table Pace | label: Str | speed: F64 {
  paused       | "Pause"    | 0.0
  steady       | "Work"     | 1.0
  hurried      | "Hurry"    | 5.0
}

const bed_count = 9999

// The same number always gives the same bed, and an address such as /?bed=7 asks for one.
pub type BedNumber = Int where 1 <= it <= bed_count

pub var bed: BedNumber = bed_in(Window.address()) else (Random.below(bed_count) + 1)
pub var pace = Pace.steady
pub var look = Look.halls

var shows_about = false
var listener = Listener()

type Action = toggle(Pace) | show(Look) | next_bed | explain

const commands = [
  Command { id: Action.toggle(:paused), label: "Pause, or go on", keys: "p" },
  Command { id: Action.toggle(:hurried), label: "Hurry, or slow down", keys: "h" },
  Command { id: Action.show(:halls), label: "Show the halls", keys: "1" },
  Command { id: Action.show(:roof), label: "Show the roof", keys: "2" },
  Command { id: Action.show(:plan), label: "Show the plan", keys: "3" },
  Command { id: Action.next_bed, label: "Open a new bed", keys: "n" },
  Command { id: Action.explain, label: "Explain", keys: "?" },
]

pub fn press_key(event: KeyEvent) {
  if event.repeat { return }
  match @listener.press(event, commands) else return {
    :toggle(choice) => @pace = if @pace == choice { :steady } else { choice }
    :show(choice) => show(choice)
    :next_bed => open_next_bed()
    :explain => @shows_about = true
  }
}

fn bed_in(address: Str) -> BedNumber? {
  query = try url.parse(address)?.query
  BedNumber.of(try url.find_param(query, "bed")?.to_int())
}

pub fn open_next_bed() {
  @bed = @bed % bed_count + 1
  (@pace, @look) = (:steady, :halls)
}

pub fn make_ready() {
  claim @bed == old @bed

  (@pace, @look, @shows_about) = (:steady, :halls, false)
}

pub fn show(choice: Look) { @look = choice }

pub view Controls(on.key_in_label) {
  <div class="controls">
    <div class="segmented" role="group" aria-label="Look">
      for choice in Look.all {
        <button aria-pressed={@look == choice} on.click={show(choice)}>{choice.label}</button>
      }
    </div>
    <div class="segmented" role="group" aria-label="Pace">
      for choice in Pace.all {
        <button aria-pressed={@pace == choice} on.click={@pace = choice}>{choice.label}</button>
      }
    </div>
    <button on.click={open_next_bed()}><Icon name={icons.pickaxe}/>"New bed"</button>
    <button class="primary" on.click={@shows_about = true}>"Why lace?"</button>
  </div>
  if @shows_about {
    <About on.close={@shows_about = false} on.key={on.key_in_label()}>
      <shortcuts.Sheet commands={commands}/>
      <StageKeys/>
    </About>
  }
}

expect bed_in("/?bed=7") == 7
expect bed_in("/") is none and bed_in("/?bed=0") is none and bed_in("/?bed=salt") is none
