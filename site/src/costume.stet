// What turns four raccoons into one chef. Each piece is fitted to the bars of a standing stack.
import ./layout { Bar }

// The bib starts under the head's chin.
const bib_depth = 38
const hem_height = 10

// It hangs straight past each face, and slants to the next one.
fn apron_outline(bars: [Bar]) -> Text {
  head = bars[3]
  var folds: List<(Int, Int, Int)> = [(head.middle, bib_depth - head.top(), 14)]
  for bar in reverse bars[..3] {
    folds.push((bar.middle, 5 - bar.top(), 16))
    folds.push((bar.middle, 24 - bar.top(), 16))
  }

  folds.push((bars[0].middle, -hem_height, 21))
  right = folds.map(((x, y, reach)) => "{x + reach} {y}")
  left = folds.reversed().map(((x, y, reach)) => "{x - reach} {y}")
  "M{(right + left).join("L")}z"
}

fn eyeholes(bar: Bar) -> Text {
  [-8, 8].map(x => "M{bar.middle + x} {10 - bar.top()}a5.5 5.5 0 1 0 .01 0z").join("")
}

pub view Apron(bars: [Bar], is_lifted: Bool) {
  <g class="apron" class.lifted={is_lifted}>
    <path d="{apron_outline(bars)}{bars[..3].map(eyeholes).join("")}"/>
    <ApronStrings belly={bars[2]} knees={bars[1]}/>
    if bars[0].height >= 48 {
      <path class="pocket" d="M{bars[0].middle - 9} {2 - bars[0].height / 2}h18v3q0 7-9 7t-9-7z"/>
    }
  </g>
  <path class="straps" d="M{bars[3].middle - 11} {bib_depth + 2 - bars[3].top()}l-6-12m34 0l-6 12"/>
  if is_lifted {
    <g class="roll" transform="translate({bars[3].middle} {bib_depth - bars[3].top()})">
      <rect class="linen" x="-22" y="-4" width="44" height="11" rx="5.5"/>
      <path class="pleat" d="M-15 3h24M16-4a5.5 5.5 0 1 0 2 7a2 2 0 1 0-3-1"/>
    </g>
  }
}

// The strings are tied halfway between two faces, which is the best guess at a waist.
view ApronStrings(belly: Bar, knees: Bar) {
  x = (belly.middle + knees.middle) / 2
  y = 14 - (belly.top() + knees.top()) / 2

  <path transform="translate({x} {y})" d="M-25-2h50v4h-50z"/>
  <path transform="translate({x} {y})" d="M0 0c-15-12-15 7 0 0c15-12 15 7 0 0l-6 9 6-9 6 9z"/>
}

// The toque has the diner's total on it.
pub view Headwear(head: Bar, points: Int) {
  <g transform="translate({head.middle} {-head.top()})">
    <path class="linen" d="M-14 1v-19c-15-4-10-24 4-19c3-11 17-11 20 0c14-5 19 15 4 19v19z"/>
    <path class="pleat" d="M-14-17h28M-7-20l-2-9M0-20v-11M7-20l2-9"/>
    <text class="total" y="-3">"{points}"</text>
    <path class="mustache" d="M0 25c-7-4-9 4-17-3c0 9 13 10 17 5c4 5 17 4 17-5c-8 7-10-1-17 3z"/>
  </g>
}

pub view Shoes(feet: Bar, stride: Int) {
  <g class="shoes" class.walking={stride != 0} transform="translate({feet.middle} 0)">
    <path d="M-3 0h-27q0-11 14-9l13 2z"/>
    <path d="M3 0h27q0-11-14-9l-13 2z"/>
  </g>
  if stride.abs() > 4 {
    <g
      class="dust"
      transform="translate({feet.middle} 0) scale({if stride < 0 { 1 } else { -1 }} 1)"
    >
      <circle cx="42" cy="-8" r="8"/>
      <circle cx="57" cy="-13" r="5.5"/>
      <circle cx="69" cy="-8" r="3.5"/>
      <path d="M44-48h{stride.abs()}M50-84h{stride.abs()}M44-120h{stride.abs()}"/>
    </g>
  }
}

pub view Sweat(head: Bar) {
  <g class="sweat" transform="translate({head.middle} {-head.top()})">
    for side in [-1, 1] {
      <path transform="scale({side} 1)" d="M30-8q4-12 9-9t-9 9zM32 3q11-6 12-1t-12 1z"/>
    }
  </g>
}

// The sign that a row of hats puts up, in case of doubt.
pub view Placard(height: Int) {
  <g class="placard">
    <path class="pleat" d="M0 0V{-height}"/>
    <g transform="translate(0 {-height}) rotate(-5)">
      <rect class="linen" x="-36" y="-22" width="72" height="22"/>
      <text y="-6">"Just hats"</text>
    </g>
  </g>
}

pub view Rosette(head: Bar) {
  <g class="rosette" transform="translate({head.middle + 30} {-head.top() - 48}) rotate(-12)">
    <path class="ribbon" d="M-12 8l-10 30 10-3 5 8 7-26 7 26 5-8 10 3-10-30z"/>
    <circle class="frill" r="17"/>
    <circle class="linen" r="14"/>
    <text y="4">"Best"</text>
  </g>
}
