// What the visitor's pointer, keys and buttons ask for. The miners and the trial are both given
// every order, and each heeds those that concern it.
import shading { Vec2 }

// A button or a finger gives a `press` as it goes down, and a `click` if it's lifted with no drag.
// It sets its stakes in between. R gives a `strike`, which to the miners is a whole click, stake
// and all. The last three are for the trial alone, from T and from its two buttons.
pub type Order =
  | press(Vec2)
  | stake(Vec2)
  | click
  | strike(Vec2)
  | toggle(Vec2)
  | take_all
  | put_back
