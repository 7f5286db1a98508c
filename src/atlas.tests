const north = Exit { name: "north", cost: 2 }
const east = Exit { name: "east", cost: 3 }

// A hall whose north exit, edge 0, leads to a closet, and whose east exit, edge 1, is untried.
fn hall_and_closet() -> Atlas {
  var atlas = Atlas.new(), news = News {}
  _ = atlas.record("hall", [north, east], edit news)
  closet = atlas.record("closet", [], edit news)
  atlas.set_end(0, :leads_to(closet), edit news)
  expect news == News { shortcuts: [0] }
  atlas
}

test "a node that's seen again is the same node, whatever the order of its exits" {
  var atlas = hall_and_closet(), news = News {}
  expect atlas.record("hall", [east, north], edit news) == 0
  expect atlas == hall_and_closet() and news == News {}
  expect atlas.find_edge("hall", "east") == 1 and atlas.find_edge("closet", "east") is none
}

test "it's complete only once something is known and nothing is untried" {
  var atlas = hall_and_closet(), news = News {}
  expect not Atlas.new().is_complete() and not atlas.is_complete()
  atlas.set_end(1, :blocked(none), edit news)
  expect atlas.is_complete()
  _ = atlas.record("closet", [north], edit news)
  expect not atlas.is_complete()
}

test "a known edge that gets cheaper is a shortcut, and one that gets dearer is a setback" {
  var atlas = hall_and_closet(), cheaper = News {}, dearer = News {}
  _ = atlas.record("hall", [Exit { ..north, cost: 1 }, Exit { ..east, cost: 9 }], edit cheaper)
  expect cheaper == News { shortcuts: [0] }
  _ = atlas.record("hall", [north, east], edit dearer)
  expect dearer == News { has_setback: true }
}

test "a known edge that's left out is a setback, and a shortcut when it comes back" {
  var atlas = hall_and_closet(), left_out = News {}, back = News {}
  _ = atlas.record("hall", [east], edit left_out)
  expect atlas.edges[0].beyond(:usable) is none and left_out.has_setback
  _ = atlas.record("hall", [north, east], edit back)
  expect atlas.edges == hall_and_closet().edges and back == News { shortcuts: [0] }
}
