import math { pi }
import test_tabs { BoundingBox, css }
import ./geometry { Point }
import ./player { line_link, map, open_town }
import ./towns { Fixture }

with test_tabs

// A name is a slanting strip, and a test is only told the upright box round it. A sign misses the
// strip if it's clear of that box, or lies wholly to one side. `slant` is clockwise on the screen.
fn hides(sign: BoundingBox, name: BoundingBox, slant: F64, thickness: F64) -> Bool {
  right = sign.x + sign.width / 2.0 - (name.x + name.width / 2.0)
  down = sign.y + sign.height / 2.0 - (name.y + name.height / 2.0)
  to_one_side = (down * slant.cos() - right * slant.sin()).abs()
  sign_thickness = sign.width * slant.sin().abs() + sign.height * slant.cos().abs()
  sign.overlaps(name) and to_one_side < (thickness + sign_thickness) / 2.0
}

// Boxes that cover a house, stepping down from its peak. The roof is the top 44% of it.
fn house_in(box: BoundingBox) -> List<BoundingBox> {
  List.filled_by(8, step => {
    (width, drop) = (F64(step + 1) / 8.0 * box.width, F64(step) / 8.0 * 0.44 * box.height)
    x = box.x + (box.width - width) / 2.0
    BoundingBox { x, y: box.y + drop, width, height: box.height - drop }
  })
}

fn is_inside(inner: BoundingBox, outer: BoundingBox) -> Bool {
  outer.x <= inner.x <= outer.x + outer.width - inner.width
    and outer.y <= inner.y <= outer.y + outer.height - inner.height
}

test "on a phone, every street's name is at least 9 pixels, and nothing hides it" {
  set_time_limit(120s)
  (width, height) = each((390, 800), (844, 390))
  tab = open_town("Little Braess")
  tab.resize(width, height)

  for fixture in Fixture.all {
    player.go_to(tab, fixture.town().name)
    whole_map = tab.bounding_box(map())
    size = tab.attribute(css(".signpost:nth-child(1 of .signpost) .name"), "font-size") else ""
    pixels = (size.to_float() else 0.0) * max(whole_map.width, whole_map.height) / 900.0
    expect pixels >= 9.0

    names = tab.bounding_boxes(css(".signpost .name"))
    signs = tab.bounding_boxes(css(".signpost rect, rect.building, .demonstration rect"))
      + tab.bounding_boxes(css("path.building")).flat_map(box => house_in(box))
    for street, road in fixture.town().roads {
      box = names[street]
      expect min(box.width, box.height) >= pixels and is_inside(box, whole_map)

      slant = pose.middle(road.path).heading + if height > width { pi / 2.0 } else { 0.0 }
      covers = signs.filter(sign => hides(sign, box, slant, 1.15 * pixels))
      expect (road.name, covers) == (road.name, [])
    }
  }
}

test "in a larger window, the street names keep their size" {
  tab = open_town("Little Braess")
  expect tab.count(css(`.name[font-size="11.5"]`)) == 5
}

test "the signs are drawn over the cones, and the ring shows all round one that it ends on" {
  set_time_limit(120s)
  (width, height) = each((1280, 800), (390, 800))
  plan = Fixture.great_snarl.town()
  tunnel = plan.roads.find_where(road => road.name == "The Tunnel") else panic("it's a street")
  post = signposts.place(plan.roads, has_large_names: width == 390)[tunnel]

  tab = open_town("Great Snarl")
  tab.resize(width, height)
  tab.visit(line_link(:great_snarl, [Point(260, 440), post.sign]))

  // Whatever comes later in an SVG is drawn on top.
  expect tab.count(css(".cone-line ~ .name-outlines ~ .signpost")) == plan.roads.size
  expect tab.texts(css(".name-outlines text")) == player.street_names(tab)

  ring = tab.bounding_box(css(".ring .stripe"))
  sign = tab.bounding_boxes(css(".signpost rect"))[tunnel]
  expect is_inside(sign, ring) and ring.width > sign.width.hypot(sign.height)
}
