// Why a leaflet that was approved is still right for the design that's in the store.
part of state

// A design that's read from the store twice is only known to be equal, and not identical.
proof fn equal_designs_share_leaflets(leaflet: Leaflet, design: Design, other: Design) {
  require is_leaflet_of(leaflet, design) and other == design
  claim is_leaflet_of(leaflet, other)

  prove every piece in leaflet.steps { other.describes(piece) } by {
    equal_designs_share_pieces(design, other, piece)
  }

  equal_designs_are_valid(design, other)
}

// The same goes for a leaflet, whose bag may be in another order.
proof fn equal_leaflets_are_alike(leaflet: Leaflet, other: Leaflet, design: Design) {
  require is_sound(leaflet) and is_leaflet_of(leaflet, design) and other == leaflet
  claim is_sound(other) and is_leaflet_of(other, design)
}
