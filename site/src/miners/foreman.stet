// Takes the visitor's orders, and passes them on to the crew as stakes and chambers.
import shading { Vec2 }
import ../order { Order }
import ../places
import ../rules/survey { Survey }
import ./chamber { Chamber }
import ./crew { Crew }
import ./walls { is_diggable_at }

// `pressed` is where the visitor's button or finger last went down, if that was on diggable rock.
pub type Foreman { pressed: Vec2? = none }

pub fn Foreman.new() -> Foreman { Foreman {} }

pub fn Foreman.obey(edit self, edit crew: Crew, survey: Survey, order: Order) {
  spec asked = match order {
    :click => old @pressed
    :strike(point) if not survey.is_floor_or_pillar(places.cell_under(point)) => some(point)
    else => none
  }

  // Only a click on rock brings a chamber, and that's about its own cell. No order loses one.
  claim every chamber: Chamber {
    crew.has_chamber(chamber)
      == ((old crew).has_chamber(chamber)
        or (asked is some(point) and chamber.center == places.cell_under(point)))
  }

  // A click goes by the last press, and by the survey as it was then.
  claim match order {
    :press(point) if not survey.is_floor_or_pillar(places.cell_under(point)) =>
      identical(@pressed, some(point))
    :press(_) | :click => @pressed is none
    else => identical(@pressed, old @pressed)
  }

  // A click that began on a floor or a pillar changes nothing at all, and nor does the trial.
  claim if (order is :click and old @pressed is none)
      or order is :toggle(_) | :take_all | :put_back {
    identical(self, old self) and identical(crew, old crew)
  }

  match order {
    :stake(point) => crew.set_stake(survey, point)
    // A press isn't known to be a click until it ends, and by then its cell may have been cut. So
    // the rock is judged now.
    :press(point) => @pressed = if is_diggable_at(survey, point) { point } else { none }
    :click => if @pressed.take() is some(point) { crew.plan_chamber(point) }
    // A key is a click as soon as it's down. It leaves alone any press that's still being held.
    :strike(point) => {
      crew.set_stake(survey, point)
      if is_diggable_at(survey, point) { crew.plan_chamber(point) }
    }
    :toggle(_) | :take_all | :put_back => {}
  }
}
