// A picture of each part. It hangs from the origin, and its foot is `thing_height` below that.
import ../rules/parts { Part }

pub const thing_height = 66.0

pub view Thing(part: Part) {
  match part {
    :chain | :hawser | :bell_rope | :rubber => <Coil part={part}/>
    :anvil => <Anvil/>
    :piano => <Piano/>
    :bell => <Bell/>
    :elephant => <Elephant/>
    :whale => <Whale/>
  }
}

// A rope is three strokes along one path, which the style sheet turns into its material.
pub view Rope(part: Part, path: Str) {
  <g class="rope {part.name}">
    <path class="edge" d={path}/>
    <path class="core" d={path}/>
    <path class="twist" d={path}/>
  </g>
}

view Coil(part: Part) {
  <Rope
    part={part}
    path="M-40 62C-10 66 22 56 22 30C22 2-24 2-24 30C-24 58 34 60 34 30C34 2-12 2-12 30C-12 54 16 66 42 62"
  />
}

view Anvil() {
  <path class="fine" d="M-10 26L0 0L14 26"/>
  <path
    class="iron"
    d="M-40 28h22v-3h52v12q-20 3-20 13q0 7 12 9v7h-48v-7q12-2 12-9q0-7-9-9q-15-2-21-13z"
  />
  <path class="glint" d="M-12 30h38"/>
}

view Piano() {
  <path class="fine" d="M-22 12L0 0L22 12"/>
  <path class="mahogany" d="M-34 12h68v50h-68zM-39 44h6v22h-6zM33 44h6v22h-6z"/>
  <path class="paper fine" d="M-40 36h80v9h-80zM-10 18h20v14h-20z"/>
  <path d="M-32 37v4M-26 37v4M-16 37v4M-10 37v4M-4 37v4M6 37v4M12 37v4M22 37v4M28 37v4M34 37v4"/>
  <path class="faint" d="M-6 22h12M-6 27h12"/>
  <path class="brass fine" d="M-8 58h5v6h-5zM3 58h5v6h-5z"/>
}

view Bell() {
  <circle cy="5" r="5"/>
  <circle class="iron" cy="60" r="6"/>
  <path class="brass" d="M-35 59q11-8 13-28q2-22 22-22t22 22q2 20 13 28z"/>
  <path class="fine" d="M-27 51h54M-20 23h40"/>
  <path class="glint" d="M-13 29q-1 9-4 16"/>
}

view Elephant() {
  <path d="M-37 22q-8 8-6 22"/>
  <path class="hide" d="M-23 44v22h11V44zM-4 44v22h10V44z"/>
  <path
    class="hide"
    d="M-35 66V44q-12-36 24-38q16-1 24 3q22-9 27 14q2 14 0 24q0 7 6 5l2 5q-15 5-16-9q0-10-6-10l-7 4v24H6V50q-14 3-27 0v16z"
  />
  <path class="tile fine" d="M-15 6h14l1 45h-14z"/>
  <path class="fine" d="M-8 6L0 0"/>
  <path class="hide" d="M21 12q-17-5-17 10q1 16 11 15q6-3 7-9"/>
  <path class="paper fine" d="M28 33q8 7 19 3q-9 9-21 2z"/>
  <path class="bold" d="M30 20h0"/>
}

view Whale() {
  <path
    class="blubber"
    d="M-38 28q-13-3-14-18q10 1 13 9q5-8 15-7q0 12-8 16q2 10 12 1q18-18 44-16q26 2 26 28q0 25-38 25q-44 0-50-38z"
  />
  <path class="paper fine" d="M49 47q-16 5-28-1q-16 14-42 12q12 8 33 8q34 0 37-19z"/>
  <path class="faint" d="M44 55q-14 3-26 1M36 61q-14 1-26 0"/>
  <path class="tile fine" d="M-6 19l9-4v51l-9-2z"/>
  <path class="fine" d="M-2 17L0 0"/>
  <path class="blubber fine" d="M16 47q-2 13-14 14q0-10 6-16"/>
  <path class="bold" d="M27 37h0"/>
}
