// The picture in one panel. Who and what it shows come from the panel's own record of the village.
import ../rules/events { Panel }
import ../rules/mornings { Weather }
import ./people { Pim, Villager }
import ./places { Countryside, Landmark, Sky, Tree }
import ./staging { Shot, Staging, staging_of }
import ./things { At, Bell, Buns, Cheeses, Cow, Duck, NestingBird, OnGoat, Pump, Thing, Washtub }

// Each frame is wider than any panel, which crops its sides.
table frame(shot: Shot) -> Literal {
  :wide   => "-900 -225 1800 260"
  :medium => "-700 -165 1400 188"
  :close  => "-568 -140 1000 130"
}

pub view Scene(panel: Panel, weather: Weather) {
  live staging = staging_of(panel.event)

  <svg
    class="ink scene"
    viewBox={frame(@staging.shot)}
    preserveAspectRatio="xMidYMax slice"
    aria-hidden="true"
  >
    if @staging.shot == :close {
      <circle class="white bare" cx="-68" cy="-66" r="62"/>
    } else {
      <Setting panel={panel} weather={weather}/>
      <Host panel={panel} staging={@staging}/>
      <LyingAbout panel={panel}/>
    }
    <At x={if @staging.shot == :wide { -95 } else { -62 }} y={6}>
      <Apprentice panel={panel} staging={@staging}/>
    </At>
  </svg>
}

view Setting(panel: Panel, weather: Weather) {
  <Sky weather={weather}/>
  <Countryside/>
  <At x={-225} y={-22}><Tree/></At>
  <At x={40} y={-12}><Landmark place={panel.place}/></At>

  // Whatever he might talk to steps aside when there's somebody real.
  <At x={if panel.host is none { 62 } else { 140 }} y={-5}>
    match panel.place {
      :dairy => <At x={if is_cow_in_the_way(panel) { 55 } else { 0 }}>
        <Cow/>
      </At>
      :green => <Pump/>
      :pond => <At x={0} y={-12}><Duck/></At>
      else => {}
    }
  </At>
  match panel.event {
    :read_note(_) => <path
      class="white fine"
      d="M30-72l22 2-2 26-22-2zM34-64l13 1M34-58l12 1M33-52l8 1"
    />
    :out_of_time => <At x={-5} y={-105}><Bell/></At>
    :absurd(:walked_in_circle, _) => <path
      stroke-dasharray="1 8"
      class="limb"
      d="M-10-20q-120 12-50 32t200 0q50-16 8-30"
    />
    else => {}
  }
}

fn is_cow_in_the_way(panel: Panel) -> Bool {
  panel.event is :read_note(_) or panel.goods.spot_of(:goat) == :lying(:dairy)
}

view Host(panel: Panel, staging: Staging) {
  host = panel.host else return

  <At x={58} y={6}>
    <Villager
      person={host}
      pose={staging.host_pose}
      mood={staging.host_mood}
      can_see={panel.goods.spot_of(:spectacles) == :kept_by(host)}
    />
    if staging.prop is some(item) and panel.goods.spot_of(item) == :kept_by(host) {
      <At x={-48} y={if item == :goat { 4 } else { -62 }} is_flipped>
        <Thing kind={item.kind}/>
      </At>
    }
    if panel.event == :baked { <At x={-50} y={-62}><Buns/></At> }
    if panel.chore is some(chore) {
      <At x={-45} y={4}>
        if chore == :laundry { <Washtub/> } else { <Cheeses/> }
      </At>
    }
  </At>
}

view LyingAbout(panel: Panel) {
  items = panel.goods.items_at(:lying(panel.place))

  <At x={if panel.host is none { 32 } else { 118 }} y={10}>
    if items.has(:goat) {
      <Thing kind={:goat}/>
      for item in items if item != :goat { <OnGoat kind={item.kind}/> }
    } else {
      for at, item in items key item { <At x={-12 - at * 28}><Thing kind={item.kind}/></At> }
    }
  </At>
}

view Apprentice(panel: Panel, staging: Staging) {
  carried = panel.goods.items_at(:carried)
  basket = carried.filter(item => item != :goat and item != staging.prop)
  is_on_hat = panel.event is :absurd(:too_much_butter(_), _)

  if carried.has(:goat) {
    <At x={62} y={4} size={0.85}><Thing kind={:goat}/></At>
  }
  <Pim pose={staging.pose} mood={staging.mood} basket={basket.map(item => item.kind)}/>
  if staging.prop is some(item) and item != :goat and carried.has(item) {
    <At x={if is_on_hat { 0 } else { 40 }} y={if is_on_hat { -117 } else { -52 }}>
      <Thing kind={item.kind}/>
    </At>
  }
  if panel.event is :absurd(:stranded(_), _) { <At x={0} y={-117}><NestingBird/></At> }
}
