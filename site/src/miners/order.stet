// What the visitor's pointer and keys tell the miners.
import shading { Vec2 }

// A button or a finger gives a `press` as it goes down, and a `click` if it's lifted with no drag.
// It sets its stakes in between. A `strike` of the key is a whole click, stake and all.
pub type Order = stake(Vec2) | press(Vec2) | click | strike(Vec2)
