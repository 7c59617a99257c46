test "every town has houses and trees, and none stands in a street" {
  for fixture in Fixture.all {
    placed = ornaments(fixture)
    expect placed.any(thing => thing.look == :house) and placed.any(thing => thing.look == :tree)
    tarmac = fixture.town().roads.flat_map(road => road.path)
    for thing in placed {
      expect tarmac.all(point => point.distance_to(thing.pose.point()) > 25.0)
    }
  }
}
