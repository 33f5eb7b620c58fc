// What a design's fasteners have to get right before it's checked or saved at all. If they don't,
// it gets 400.
part of design

pub spec fn Design.has_valid_fasteners(self) -> Bool {
  (every _, hardware in @bag {
    (hardware.head_height is none) == (hardware.head_diameter is none)
  })
    and (every id, fastener in @fasteners { @is_valid_fastener(id, fastener) })
    and @shares_no_barrel_nut()
}

fn Design.check_fasteners(self) {
  claim succeeds == @has_valid_fasteners()

  for id, hardware in @bag { check_head(id, hardware) }
  for id, fastener in @fasteners { @check_fastener(id, fastener) }
  @check_barrel_nuts()
}

fn check_head(id: Id, hardware: Hardware) {
  match (hardware.head_height, hardware.head_diameter) {
    (some(_), none) => fail invalid("bag.{id}.head_diameter", "is needed with head_height")
    (none, some(_)) => fail invalid("bag.{id}.head_height", "is needed with head_diameter")
    else => {}
  }
}

// Whether the fastener has an id of its own, and names only what the design has and what fits it.
spec fn Design.is_valid_fastener(self, id: Id, fastener: Fastener) -> Bool {
  not @parts.has(id)
    and @bag.get(fastener.hardware) is some(hardware)
    and @tools.has(fastener.tool)
    and fastener.joins.all(part => @parts.has(part))
    and @washers_fit(fastener, hardware)
    and if fastener.barrel_nut is some(other) { other != id and @fasteners.has(other) }
}

fn Design.check_fastener(self, id: Id, fastener: Fastener) {
  claim succeeds == @is_valid_fastener(id, fastener)

  at = "fasteners.{id}"
  if @parts.has(id) { fail invalid(at, "has the same id as a part") }
  hardware = @bag.get(fastener.hardware) else fail invalid("{at}.hardware", "isn't in the bag")
  if not @tools.has(fastener.tool) { fail invalid("{at}.tool", "isn't one of the tools") }
  if not fastener.joins.all(part => @parts.has(part)) {
    fail invalid("{at}.joins", "names something that isn't a part")
  }

  @check_washers("{at}.washers", fastener, hardware)
  if fastener.barrel_nut is some(other) and (other == id or not @fasteners.has(other)) {
    fail invalid("{at}.barrel_nut", "must name another fastener")
  }
}

spec fn Design.washers_fit(self, fastener: Fastener, shaft: Hardware) -> Bool {
  every id in fastener.washers else [] {
    @bag.get(id) is some(washer) and washer.head_height is none and washer.diameter > shaft.diameter
  }
}

fn Design.check_washers(self, field: Str, fastener: Fastener, shaft: Hardware) {
  claim succeeds == @washers_fit(fastener, shaft)

  for id in fastener.washers else [] {
    washer = @bag.get(id) else fail invalid(field, "names something that isn't in the bag")
    if washer.head_height is not none { fail invalid(field, "names hardware that has a head") }
    if washer.diameter <= shaft.diameter {
      fail invalid(field, "names hardware that's no wider than the shaft it's on")
    }
  }
}

spec fn Design.shares_no_barrel_nut(self) -> Bool {
  every id, bolt in @fasteners {
    every other_id, other in @fasteners {
      if bolt.barrel_nut is not none and bolt.barrel_nut == other.barrel_nut { id == other_id }
    }
  }
}

fn Design.check_barrel_nuts(self) {
  claim succeeds == @shares_no_barrel_nut()

  var bolts = Map<Id, Id>()  // by barrel nut
  for id, bolt in @fasteners {
    barrel_nut = bolt.barrel_nut else continue
    if bolts.has(barrel_nut) {
      fail invalid("fasteners.{id}.barrel_nut", "is another bolt's too")
    }

    bolts[barrel_nut] = id
  }
}

fn invalid(field: Str, message: Literal) -> error.Error {
  error.with_field(error.bad_request("{message}", code: "invalid_design"), field)
}
