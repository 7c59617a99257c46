// Draws the streets, their signs, and the places that people drive between.
import icons { Icon }
import ./geometry { Point }
import ./play
import ./pose { Pose }
import ./signposts
import ./town { Trade }
import ./venue

pub view Roads() {
  for road in venue.plan.roads key road.name {
    <path class="curb {road.street.kind.name}" d={pose.outline(road.path)}/>
  }
  for street, road in venue.plan.roads key road.name {
    outline = pose.outline(road.path)

    // A lane goes from cream to red as it fills. roads.css colors the other streets.
    jam = min(play.shown.counts[street], 18)
    <g class="road {road.street.kind.name}" class.closed={play.coned_off.has(Size(street))}>
      <path class="surface" d={outline} stroke="hsl({54 - 3 * jam} 82% {92 - 2 * jam}%)"/>
      <path class="markings" d={outline}/>
    </g>
  }
  for i, junction in venue.plan.junctions key i {
    <circle class="junction" cx={junction.x} cy={junction.y} r="19"/>
    <circle class="island" cx={junction.x} cy={junction.y} r="4"/>
  }
}

// `is_turned` says that the whole map is on its side, so that the names can stay right side up.
pub view Signs(is_turned: Bool, has_large_names: Bool) {
  live posts = signposts.place(venue.plan.roads, has_large_names: has_large_names)

  // A phone draws the map at about 0.6 of its size, and a name needs 9 pixels on the screen.
  name_size = if has_large_names { 15.5 } else { 11.5 }

  // A name has no board, so an outline sets it off from the cones. These go under all of the signs,
  // which may overlap a name in a built town.
  if play.line is not none {
    <g class="name-outlines" font-size={name_size} aria-hidden="true">
      for street, post in @posts key street {
        <text transform={right_side_up(post.name, is_turned).transform()}>
          {venue.plan.roads[street].name}
        </text>
      }
    </g>
  }
  for street, post in @posts key street {
    name_pose = right_side_up(post.name, is_turned)
    is_closed = play.coned_off.has(Size(street))
    <g class="signpost" class.closed={is_closed}>
      <text class="name" font-size={name_size} transform={name_pose.transform()}>
        {venue.plan.roads[street].name}
      </text>
      <Upright at={post.sign}>
        <rect x="-26" y="-17" width="52" height="34" rx="8"/>
        <text class="minutes" y="-6">
          if is_closed { "Shut" } else { "{play.shown.street_minutes(street)} min" }
        </text>
        <text class="cars" y="8">
          if venue.is_unfinished {
            "if empty"
          } else {
            {play.shown.counts[street].with_noun("car", "cars")}
          }
        </text>
      </Upright>
    </g>
  }
}

fn right_side_up(name: Pose, is_turned: Bool) -> Pose {
  is_backward = if is_turned { name.heading.sin() > 0.0 } else { name.heading.cos() < 0.0 }
  if is_backward { name.turned_round() } else { name }
}

pub view Places() {
  for index, crew in venue.plan.crews key index {
    <g class="place crew-{index}">
      <Upright at={venue.plan.junctions[crew.work]}>
        <rect class="building" x="-26" y="-26" width="52" height="52" rx="9"/>
        <Badge trade={crew.trade} label={crew.trade.workplace}/>
      </Upright>
      <Upright at={venue.plan.junctions[crew.home]}>
        <path class="building" d="M -24 26 V -8 H -31 L 0 -35 L 31 -8 H 24 V 26 Z"/>
        <Badge trade={crew.trade} label="Home"/>
      </Upright>
    </g>
  }
}

// While a town is being built, the forms know its junctions by these.
pub view JunctionNumbers() {
  for junction, at in venue.plan.junctions key junction {
    is_built_on = venue.plan.crews.any(crew => crew.work == junction or crew.home == junction)
    <Upright at={at}>
      <g class="junction-number" transform={if is_built_on { "translate(27 -25)" }}>
        <circle r="12"/>
        <text>"{junction + 1}"</text>
      </g>
    </Upright>
  }
}

view Badge(trade: Trade, label: Str) {
  <g class="emblem" transform="translate(-12 -18)"><TradeIcon trade={trade}/></g>
  <text y="16">{label}</text>
}

pub view TradeIcon(trade: Trade) {
  match trade {
    :baker => <Icon name={icons.croissant}/>
    :nurse => <Icon name={icons.stethoscope}/>
    :docker => <Icon name={icons.anchor}/>
    :teacher => <Icon name={icons.graduation_cap}/>
    :welder => <Icon name={icons.wrench}/>
    :actor => <Icon name={icons.drama}/>
  }
}

// Draws its children at a point, and keeps them upright when the map is turned to fit a phone.
pub view Upright(at: Point, children: view()) {
  <g transform="translate({at.x} {at.y})"><g class="upright">children()</g></g>
}
