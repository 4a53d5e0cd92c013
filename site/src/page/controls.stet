// What the visitor has chosen, and the buttons that choose it.
import icons { Icon }
import url
import ../picture/picture { Look }

pub table Pace | label: Str | speed: F64 {
  paused       | "Pause"    | 0.0
  steady       | "Work"     | 1.0
  hurried      | "Hurry"    | 5.0
}

const bed_count = 9999

// The same number always gives the same bed, and an address such as /?bed=7 asks for one.
pub type BedNumber = Int where 1 <= it <= bed_count

pub var bed: BedNumber = bed_in(Window.address()) else (Random.below(bed_count) + 1)
pub var pace = Pace.steady
pub var look = Look.halls

fn bed_in(address: Str) -> BedNumber? {
  query = try url.parse(address)?.query
  BedNumber.of(try url.find_param(query, "bed")?.to_int())
}

pub fn open_next_bed() {
  @bed = @bed % bed_count + 1
  if @pace == :paused { @pace = :steady }
}

pub view Controls() {
  <div class="controls">
    <div class="segmented" role="group" aria-label="Look">
      for choice in Look.all {
        <button aria-pressed={@look == choice} on.click={@look = choice}>{choice.label}</button>
      }
    </div>
    <div class="segmented" role="group" aria-label="Pace">
      for choice in Pace.all {
        <button aria-pressed={@pace == choice} on.click={@pace = choice}>{choice.label}</button>
      }
    </div>
    <button on.click={open_next_bed()}><Icon name={icons.pickaxe}/>"New bed"</button>
  </div>
}

expect bed_in("/?bed=7") == 7
expect bed_in("/") is none and bed_in("/?bed=0") is none and bed_in("/?bed=salt") is none
