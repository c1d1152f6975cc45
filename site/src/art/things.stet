// Drawings of objects and animals. Each stands on its origin, and takes its colors from ink.css.
import ../rules/village { Kind }

// Moves a drawing to a spot, and can scale it or turn it to face the other way.
pub view At(x: Int, y: Int = 0, size: F64 = 1.0, is_flipped: Bool = false, children: view()) {
  <g transform="translate({x} {y}) scale({if is_flipped { -size } else { size }} {size})">
    children()
  </g>
}

pub view Thing(kind: Kind) {
  <g data-thing={kind.name}>
    match kind {
      :butter => {
        <path class="white" d="M-16-4h32l-4 4h-24z"/>
        <path class="yellow" d="M-11-4v-9l5-5h17v9l-4 5z"/>
        <path class="fine" d="M-11-13h18v9m0-9l4-5"/>
      }
      :eggs => {
        <ellipse class="white" cx="0" cy="-12" rx="5.5" ry="7"/>
        <ellipse class="skin" cx="-6" cy="-7" rx="5.5" ry="7"/>
        <ellipse class="white" cx="6" cy="-7" rx="5.5" ry="7"/>
      }
      :bowl => {
        <path class="blue" d="M-15-16h30q-1 11-9 14v2h-12v-2q-8-3-9-14z"/>
        <path class="chalk" d="M-10-11h20"/>
      }
      :spectacles => {
        <circle class="glass" cx="-7" cy="-6" r="5.5"/>
        <circle class="glass" cx="7" cy="-6" r="5.5"/>
        <path d="M-1.5-7h3M12.5-7l5-2"/>
      }
      :goat => <Goat/>
    }
  </g>
}

// She faces left.
view Goat() {
  <path class="limb" d="M-12-20v20M-5-20v19M13-20v19M20-20v20"/>
  <path class="white" d="M22-36l9-9 -3 14z"/>
  <path class="white" d="M-16-50l8 10h22q12 1 12 12t-10 12h-24q-12-1-13-14l-4-12z"/>
  <path class="straw" d="M-24-58q2-14 16-13q-9 4-9 15z"/>
  <path class="white" d="M-36-40l1 12 7-11z"/>
  <path class="white" d="M-17-57q-10-6-16 3l-8 10q0 7 9 6l14-5z"/>
  <path class="skin" d="M-18-54q10-4 14 3q-8 4-14-3z"/>
  <circle class="black" cx="-27" cy="-51" r="1"/>
  <path class="fine" d="M-39-42l7-1"/>
  <circle class="yellow fine" cx="-21" cy="-33" r="3.5"/>
}

// Hats and spectacles go on the goat, and anything else at her feet.
pub view OnGoat(kind: Kind) {
  match kind {
    :bowl => <g transform="translate(-24 -71) rotate(172)"><Thing kind={kind}/></g>
    :spectacles => <At x={-28} y={-46} size={0.8}><Thing kind={kind}/></At>
    else => <At x={if kind == :eggs { -20 } else { 12 }} y={10}>
      <Thing kind={kind}/>
    </At>
  }
}

pub view Basket(contents: List<Kind>) {
  <path d="M-15-16q15-34 30 0"/>
  for at, kind in contents key at {
    <At x={at * 16 - (contents.size - 1) * 8} y={-14} size={0.75}><Thing kind={kind}/></At>
  }
  <path class="straw" d="M-19-16h38l-5 16h-28z"/>
  <path class="fine" d="M-16-8h32M-8-16l1 16M0-16v16M8-16l-1 16"/>
}

pub view Cow() {
  <path d="M44-52q12 6 8 30"/>
  <path class="white" d="M-22-60h54q14 0 14 16v44h-10l-2-22h-40l-2 22h-10l-6-30z"/>
  <path class="black" d="M4-60h22q2 16-10 18t-12-18zM46-40q-14-2-12 10t12 4z"/>
  <path class="straw" d="M-38-74l-5-11 11 7zM-18-74l5-11-11 7z"/>
  <path class="black" d="M-41-70l-11 1 9 7zM-15-70l11 1-9 7z"/>
  <rect class="white" x="-42" y="-78" width="28" height="36" rx="12"/>
  <ellipse class="pink" cx="-29" cy="-46" rx="16" ry="10"/>
  <path class="limb" d="M-35-64v1M-23-64v1M-34-47h0M-25-47h0"/>
}

pub view Duck() {
  <path class="orange" d="M-16-33l-13 4 13 3z"/>
  <path class="white" d="M-4-20q14 2 26-6q2 24-20 24q-22 0-16-22q-7-14 4-15t6 19z"/>
  <path class="fine" d="M-3-13q8 7 15-2"/>
  <circle class="black" cx="-11" cy="-32" r="0.8"/>
}

pub view Pump() {
  <path class="stone" d="M-34 0v-14h52v14z"/>
  <path class="moss" d="M-6-56h-18v12h7v-5h11z"/>
  <path class="moss" d="M-7-14v-58q7-12 14 0v58z"/>
  <path class="limb" d="M5-70q20 2 24 34"/>
  <path class="water fine" d="M-21-38q5 9 0 9t0-9z"/>
}

pub view NestingBird() {
  <path class="yellow fine" d="M9-18l7 2-7 3z"/>
  <path class="red" d="M-16-18l10 4q2-10 10-9t6 12q-2 8-12 7t-14-14z"/>
  <circle class="black fine" cx="5" cy="-17" r="0.8"/>
  <path class="straw" d="M-15-7h30q-2 9-15 9t-15-9z"/>
  <path class="fine" d="M-19-9l12 6M19-10l-12 7M-4-5l8 3"/>
}

pub view Buns() {
  for at in 0..3 {
    <At x={at * 20 - 20} y={-4}>
      <path class="orange" d="M-10 0q0-15 10-15t10 15z"/>
      <path class="chalk" d="M-4-8h8M0-12v8"/>
      <path class="fine" d="M0-21q-4-4 0-8t0-8"/>
    </At>
  }
  <path class="wood" d="M-35-4h70l-3 5h-64z"/>
}

pub view Washtub() {
  <path class="white" d="M-24-26q-4-12 8-11q4-11 14-4q10-8 15 3q13-1 11 12z"/>
  <path class="wood" d="M-27-27h54l-5 27h-44z"/>
  <path class="fine" d="M-25-19h50M-23-7h46"/>
  <circle class="glass fine" cx="-28" cy="-50" r="4"/>
  <circle class="glass fine" cx="-20" cy="-64" r="2.5"/>
}

pub view Cheeses() {
  for at in 0..3 {
    <rect class="yellow" x={at % 2 * 6 - 24} y={-13 - at * 13} width="40" height="13" rx="5"/>
  }
}

pub view Bell() {
  <circle class="black" cx="3" cy="2" r="3"/>
  <path class="yellow" d="M-15 0q5-6 5-16q0-11 10-11t10 11q0 10 5 16z"/>
  <path d="M-21-20q-5 8-1 15M21-20q5 8 1 15M-28-24q-7 12-1 23M28-24q7 12 1 23"/>
}
