// Drawings of the village. A building's door is at its origin.
import ../rules/mornings { Weather }
import ../rules/village { Place }
import ./things { At }

// The hills and the lane run far to each side, so that a panel can be any width.
pub view Countryside() {
  <path
    class="hill bare"
    d="M-900 0v-60q100-45 200 0q90-50 190-10q110-60 230 0q120-55 250-5q130-50 270 0q110-50 230-5q120-40 230 10q100-45 200 0v70z"
  />
  <path class="grass bare" d="M-900-28h1800v120h-1800z"/>
  <path class="lane bare" d="M-900-8q450-6 900 0t900 0v20q-450 8-900 2t-900 0z"/>
  for at in -4..=4 {
    <At x={at * 130 - 105} y={-16}><path class="fine faint" d="M-4 0l-2-5M0 0v-7M4 0l2-5"/></At>
  }
}

pub view Sky(weather: Weather) {
  match weather {
    :fair | :rosy => {
      <circle class="yellow bare" cx="-140" cy="-158" r="17"/>
      <At x={-190} y={-120}><Cloud/></At>
    }
    :cloudy | :rainy | :misty => {
      <At x={-85} y={-135}><Cloud/></At>
      <At x={-200} y={-110} size={0.7}><Cloud/></At>
    }
    :windy => <path class="chalk" d="M-170-130h70q14 0 12-11t-15-4M-140-118h80q12 0 10 9"/>
  }
  <At x={230} y={-135} size={0.8}><Cloud/></At>
}

view Cloud() {
  <path class="white bare" d="M-34 0q-6-16 12-16q6-18 24-10q18-6 20 10q18 0 12 16z"/>
}

pub view Tree() {
  <path class="wood" d="M-7 0l2-50h10l2 50z"/>
  <path
    class="leaf"
    d="M-22-42q-26-4-18-28q-6-24 18-26q10-20 32-8q26-2 24 22q18 18 0 32q-8 16-30 8q-14 8-26 0z"
  />
  <path class="fine" d="M-20-68q5 6 11 2M8-82q6 5 11 0M6-58q6 4 11-1"/>
}

pub view Landmark(place: Place) {
  <g data-place={place.name} class="backdrop">
    match place {
      :bakery => <Bakery/>
      :cottage => <Cottage/>
      :dairy => <Dairy/>
      :parsonage => <Parsonage/>
      :green => <Green/>
      :pond => <At x={0} y={-10}><Pond/></At>
    }
  </g>
}

view Door(paint: Literal) {
  <path class={paint} d="M-19 0v-62q19-20 38 0v62z"/>
  <circle class="yellow fine" cx="-11" cy="-34" r="2.5"/>
  <path class="stone" d="M-25 0h50v5h-50z"/>
}

view Casement() {
  <path class="water" d="M-14-28h28v28h-28zM0-28v28M-14-14h28"/>
}

view Bakery() {
  <path class="brick" d="M62-125v-28h16v28z"/>
  <path class="cream" d="M-42 0v-104h146v104z"/>
  <path class="brick" d="M-52-104l20-32h126l20 32z"/>
  <Door paint="wood"/>
  <path class="water" d="M34-66h60v42h-60z"/>
  <path class="orange" d="M39-24q0-14 12-14t12 14zM66-24q0-11 11-11t11 11z"/>
  for at in 0..5 {
    <At x={29 + at * 14} y={-84}>
      <path class={if at % 2 == 0 { "red" } else { "white" }} d="M0 0h14v18q-7 9-14 0z"/>
    </At>
  }
}

view Cottage() {
  <path class="white" d="M-42 0v-92h140v92z"/>
  <path
    class="straw"
    d="M-55-82q4-50 36-54h94q32 4 36 54q-20 8-41 0q-21 8-42 0q-21-8-42-2q-20 8-41 2z"
  />
  <path class="fine" d="M-24-118l-6 18M4-122l-2 18M34-118v18M62-122l3 18M84-112l6 16"/>
  <Door paint="teal"/>
  <At x={60} y={-36}><Casement/></At>
  <path class="leaf" d="M32 0q-4-22 14-20q10-12 22-2q14-10 22 2q18 0 14 20z"/>
  for at in 0..4 {
    <circle class="pink fine" cx={44 + at * 16} cy={-9 - at % 2 * 7} r="3.5"/>
  }
}

view Dairy() {
  <path class="brick" d="M-48 0v-88l24-36 48-20 48 20 24 36v88z"/>
  <path class="limb" d="M-54-82l29-44 49-21 49 21 29 44"/>
  <path class="cream" d="M-26 0v-74h58v74zM-26-74l58 74M32-74l-58 74"/>
  <circle class="cream" cx="24" cy="-108" r="11"/>
  <path class="silver" d="M-70 2v-22l5-7v-7h11v7l5 7v22zM-70-18h21"/>
}

view Parsonage() {
  <path class="stone" d="M62 0v-116h42v116z"/>
  <path class="slate" d="M57-116l26-42 26 42z"/>
  <path class="yellow" d="M76-80v-16q7-13 14 0v16z"/>
  <path class="stone" d="M-42 0v-92h104v92z"/>
  <path class="slate" d="M-50-92l20-32h92v32z"/>
  <path class="fine" d="M-38-78h12M-36-20h10M44-14h12M72-50h14M82-26h14"/>
  <Door paint="plum"/>
  <At x={42} y={-40} size={0.8}><Casement/></At>
}

view Green() {
  <path class="fine" d="M-190-112q130 36 260 0"/>
  <path d="M-190-116v110"/>
  for at in 0..8 {
    sag = 18 - (2 * at - 7) * (2 * at - 7) / 5
    <At x={at * 28 - 158} y={sag - 112}>
      <path class={if at % 2 == 0 { "red fine" } else { "yellow fine" }} d="M-7 0h14l-7 14z"/>
    </At>
  }
  <At x={75} y={-4} size={1.35}><Tree/></At>
}

view Pond() {
  <At x={130} y={-18}><Tree/></At>
  <path class="water" d="M-50 4q-14-22 50-24q100-8 150 6q24 20-50 28q-120 8-150-10z"/>
  <path class="chalk" d="M40-8h22M80 2h26M-24-6h12"/>
  for at in 0..3 {
    <At x={44 + at * 9} y={at % 2 * 7 - 24}>
      <path d="M0 6v-44"/>
      <rect class="wood fine" x="-2.5" y="-36" width="5" height="14" rx="2.5"/>
    </At>
  }
}
