// What the colors mean in each look.
import ../picture/picture { Look }

pub view Legend(look: Look) {
  <ul class="legend" aria-label="Legend">
    match look {
      :halls => {
        <Key color="#c9497f" label="Rich salt"/>
        <Key color="#f8e8f0" label="Lean salt"/>
        <Key color="#7c7f95" label="Barren marl"/>
      }
      :roof => {
        <Key color="#215481" label="Roof near support"/>
        <Key color="#f36195" label="Far from support"/>
        <Key color="#fff3f3" label="At its limit"/>
      }
      :plan => {
        <Key color="#fdf7f3" label="Cut away"/>
        <Key color="#8c3a56" label="Left standing"/>
      }
    }
    <Key color="#ffc260" label="Required pillar"/>
    <Key color="#61dcf9" label="Working face"/>
    <Key color="#7c5f50" edge="#ff380d" label="Would cave in"/>
  </ul>
}

view Key(color: Literal, label: Str, edge: Literal = "transparent") {
  <li><span style.background-color={color} style.outline-color={edge}></span>{label}</li>
}
