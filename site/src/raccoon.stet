// One raccoon, which is one segment of a bar. It's drawn downward from the middle of its top edge.
import ./layout { Bar }
import ./stack { Figures }

pub view Raccoon(figures: Figures, bar: Bar) {
  // It eyes its loot, and sticks its tail out the other way for balance.
  live facing = if figures.slip < 0 { -1 } else { 1 }

  <g class="raccoon {figures.part.name}" transform="translate({bar.middle} {-bar.top()})">
    <g transform="scale({@facing} 1)">
      <g transform="translate({-bar.width / 2} {bar.height})"><Tail/></g>
      <rect class="fur" x={-bar.width / 2} width={bar.width} height={bar.height} rx="5"/>
      <Face/>
    </g>
  </g>
}

view Tail() {
  curve = "M4-7q-17 1-16-21"

  <g class="tail">
    <path class="outline" d={curve}/>
    <path class="rings" d={curve}/>
  </g>
}

view Face() {
  <path class="ear" d="M-24 7q-6-15 1-14t10 8zM24 7q6-15-1-14t-10 8z"/>
  <path class="ruff" d="M0 9q-13-9-22 1l-7 11 6 1q23 14 46 0l6-1-7-11q-9-10-22-1z"/>
  <path class="ink" d="M0 13q-11-8-19 0l-6 7q12 7 25-2q13 9 25 2l-6-7q-8-8-19 0z"/>
  <Eyes/>
  <path class="ink" d="M-4 22q4-2 8 0q-1 5-4 5t-4-5z"/>
}

view Eyes() {
  <g class="eyes">
    for x in [-8, 8] {
      <circle class="paper" cx={x} cy="15.5" r="3.6"/>
      <circle class="ink pupil" cx={x + 1} cy="15.5" r="1.9"/>
    }
  </g>
}
