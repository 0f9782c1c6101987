// The cork, drawn as it sits on its seat.
import ./ink { Point, scatter }

const body = "M-84 486V640q0 10 12 10H72q12 0 12-10V486z"
const cap = "M-98 492q-20-2-19-34c0-44 16-58 50-58H67c34 0 50 14 50 58q1 32-19 34q-98 9-196 0z"

fn pores() -> Text {
  var path = ""
  for i in 0..130 {
    y = 526.0 + 114.0 * scatter(i + 900)
    x = scatter(i + 1200) * (if 425.0 < y < 485.0 { 104.0 } else { 75.0 })
    path.add("M{Point(x, y).svg()} l{(Point(scatter(i), scatter(i + 7) * 0.4) * 5.0).svg()}")
  }

  path
}

pub view Cork() {
  <path class="cork bold" d={body}/>
  <path class="cork-shade" d="M-83 488H83V644H58V512q-70 4-141-4z"/>
  <path class="cork bold" d={cap}/>
  <path class="cork-shade" d="M70 402c32 0 46 16 46 56q0 32-20 33l-14 1q22-40-12-90z"/>
  <path class="pores" d={pores()}/>
  <text class="branded" y="444">"GRAND CRU"</text>
  <text class="branded small" y="470">"THIS END UP"</text>
  <Cathedral/>
}

// The cork is branded with a cathedral, at actual size.
view Cathedral() {
  <g class="brand-mark" transform="translate(-4 622)">
    <path d="M-48 0V-58l13-44l13 44V0M48 0V-58l-13-44l-13 44V0M-56 0H56M-22-48L0-72L22-48M0-72v-13"/>
    <path d="M-5-80h10M-9 0v-12q0-10 9-14q9 4 9 14V0M-48-58h26M22-58h26M-48-26h26M22-26h26"/>
    <path d="M-35-34v-15M35-34v-15M-35-6v-12M35-6v-12M-9-43h18M0-52v18"/>
    <circle cy="-43" r="9"/>
    <text class="branded tiny" y="19">"ACTUAL SIZE"</text>
  </g>
}
