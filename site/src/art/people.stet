// Drawings of the cast. Pim faces right, and everyone else faces left, toward him.
import ../rules/village { Kind, Person }
import ./things { At, Basket, Thing }

pub table Pose | arms: Literal                          | holds_basket: Bool {
  standing     | "M-9-55l-15 8M9-55l8 21"               | true
  walking      | "M-9-55l-15 8M9-55l10 12 11-6"         | true
  knocking     | "M-9-55l-15 8M9-55l16-4 7-16"          | true
  offering     | "M-9-55l-15 8M9-55l11 9 14-4"          | true
  shrugging    | "M-9-55l-12 10-10-11M9-55l12 10 10-11" | false
  cheering     | "M-9-55l-14-8-6-17M9-55l14-8 6-17"     | false
}

pub table Mood | mouth: Literal                          | brows: Literal {
  glad         | "M-3 8q6 6 12-1"                        | ""
  blank        | "M0 10h7"                               | ""
  cross        | "M-1 12q4-5 10-1"                       | "M-6-9l7 3M14-9l-6 3"
  puzzled      | "M1 10a2.5 3 0 1 0 5 0a2.5 3 0 1 0-5 0" | "M-6-7l6-3M14-7l-6-3"
}

// A head that's centered on the origin, and faces right.
view Head(mood: Mood) {
  <circle class="skin" cx="-16" cy="2" r="4.5"/>
  <circle class="skin" r="17"/>
  <circle class="pink bare" cx="-7" cy="6" r="3.5"/>
  <path class="limb" d="M-2-3v2M10-3v2"/>
  <path class="fine" d="M5 0q4 3 0 5"/>
  <path d={mood.mouth}/>
  <path d={mood.brows}/>
}

// An arm is a thick line of ink with a thinner one of skin on top.
view Arms(pose: Pose) {
  <path class="arm-edge" d={pose.arms}/>
  <path class="arm" d={pose.arms}/>
}

pub view Pim(pose: Pose = :standing, mood: Mood = :glad, basket: List<Kind> = []) {
  <g data-person="pim">
    <ellipse class="shadow" rx="22" ry="4"/>
    if pose == :walking {
      <path class="leg" d="M-4-27l-6 13-11 6 3 6M4-27l12 25 7-3"/>
      <path class="fine" d="M-42-6h10M-47-12h14"/>
    } else {
      <path class="leg" d="M-6-27v26h5M6-27v26h7"/>
    }
    <Arms pose={pose}/>
    <path class="red" d="M-10-62h20l5 36h-30z"/>
    <path class="white" d="M-4-54h12l4 31h-19z"/>
    <At x={0} y={-77}>
      <Head mood={mood}/>
      <path class="orange" d="M-17-4l-4-8 10-4h26l3 6-8-2-5 2-5-2-11 2z"/>
      <path class="white" d="M-15-14v-6q-10-12 3-15q6-9 15-3q16-4 16 8q0 6-5 10v6z"/>
    </At>
    <At x={if pose.holds_basket { -26 } else { -36 }} y={if pose.holds_basket { -14 } else { 2 }}>
      <Basket contents={basket}/>
    </At>
  </g>
}

pub view Villager(
  person: Person,
  pose: Pose = :standing,
  mood: Mood = :glad,
  can_see: Bool = true,
) {
  <g data-person={person.name} transform="scale(-1 1)">
    <ellipse class="shadow" rx="27" ry="4"/>
    <path class="leg" d="M-7-20v19h5M7-20v19h7"/>
    <At x={0} y={2} size={1.25}><Arms pose={pose}/></At>
    match person {
      :baker => <Baker mood={mood}/>
      :pell => <Pell mood={mood}/>
      :dunn => <Dunn mood={mood}/>
      :quill => <Quill mood={mood} can_see={can_see}/>
    }
  </g>
}

view Baker(mood: Mood) {
  <path class="blue" d="M-12-74h24q18 30 13 64h-50q-5-34 13-64z"/>
  <path class="white" d="M-6-66h16l2 16q10 16 8 36h-33q-3-20 5-36z"/>
  <path class="fine" d="M-8-50h20M-2-36h12v9h-12z"/>
  <At x={0} y={-89}>
    <circle class="wood" cx="-19" cy="-6" r="8"/>
    <Head mood={mood}/>
    <path class="white" d="M-14-13v-14q-12-10 0-16q6-10 15-4q12-6 16 4q8 9-3 16v14z"/>
    <path class="fine" d="M-14-19h28M-4-21v-9M5-21v-9"/>
  </At>
}

view Pell(mood: Mood) {
  <path class="plum" d="M-10-70h20l15 63h-50z"/>
  <path class="chalk" d="M-20-15h40"/>
  <path class="pink" d="M-12-72h24l7 17-16 14-21-14z"/>
  <circle class="yellow fine" cx="3" cy="-60" r="3"/>
  <At x={1} y={-84}>
    <path class="fine" d="M-21-30l28 9"/>
    <circle class="silver" cx="-6" cy="-23" r="8"/>
    <Head mood={mood}/>
    <path class="silver" d="M-17 2q-6-22 16-22q14 0 17 11q-12-1-16-5q-4 9-13 8z"/>
  </At>
}

view Dunn(mood: Mood) {
  <path class="white" d="M-13-75h26l7 28h-40z"/>
  <path class="moss" d="M-9-64h20l1 12 9 3q3 18-4 40h-14l-3-16-3 16h-14q-7-22-4-40l11-3z"/>
  <path d="M-7-64l-2-10M9-64l1-10"/>
  <At x={0} y={-90}>
    <Head mood={mood}/>
    <path class="wood" d="M-15 4q4 12 18 12q11 0 14-10q3 21-14 22t-18-24z"/>
    <path class="straw" d="M-14-16l3-15h22l3 15z"/>
    <path class="straw" d="M-29-11q29-15 58 0q-29-3-58 0z"/>
  </At>
}

view Quill(mood: Mood, can_see: Bool) {
  <path class="slate" d="M-10-82h20l8 75h-36z"/>
  <path class="white fine" d="M-1-80h8l2 14h-12z"/>
  <path class="chalk" d="M3-56v1M3-46v1M4-36v1M4-26v1"/>
  <At x={0} y={-97}>
    <Head mood={mood}/>
    <path class="silver" d="M-14-12q-14 4-9 13l9-3z"/>
    <path class="slate" d="M-13-16q0-14 13-14t13 14l14 3h-54z"/>
    if can_see {
      <At x={4} y={4} size={0.95} is_flipped><Thing kind={:spectacles}/></At>
    }
  </At>
}
