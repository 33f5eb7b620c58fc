// What a design's fasteners have to get right before it's checked or saved at all. If they don't,
// it gets 400.
part of design

pub spec fn Design.has_valid_fasteners(self) -> Bool {
  (every _, hardware in @bag {
    (hardware.head_height is none) == (hardware.head_diameter is none)
  }) and every id, fastener in @fasteners { @is_valid_fastener(id, fastener) }
}

fn Design.check_fasteners(self) {
  claim succeeds == @has_valid_fasteners()

  for id, hardware in @bag { check_head(id, hardware) }
  for id, fastener in @fasteners { @check_fastener(id, fastener) }
}

fn check_head(id: Id, hardware: Hardware) {
  match (hardware.head_height, hardware.head_diameter) {
    (some(_), none) => fail invalid("bag.{id}.head_diameter", "is needed with head_height")
    (none, some(_)) => fail invalid("bag.{id}.head_height", "is needed with head_diameter")
    else => {}
  }
}

// Whether the fastener has an id of its own, and names only what the design has and what fits it.
spec fn Design.is_valid_fastener(self, id: Id, fastener: Fastener) -> Bool {
  not @parts.has(id)
    and @bag.get(fastener.hardware) is some(hardware)
    and @tools.has(fastener.tool)
    and fastener.joins.all(part => @parts.has(part))
    and @washers_fit(fastener, hardware)
}

fn Design.check_fastener(self, id: Id, fastener: Fastener) {
  claim succeeds == @is_valid_fastener(id, fastener)

  at = "fasteners.{id}"
  if @parts.has(id) { fail invalid(at, "has the same id as a part") }
  hardware = @bag.get(fastener.hardware) else fail invalid("{at}.hardware", "isn't in the bag")
  if not @tools.has(fastener.tool) { fail invalid("{at}.tool", "isn't one of the tools") }
  if not fastener.joins.all(part => @parts.has(part)) {
    fail invalid("{at}.joins", "names something that isn't a part")
  }

  @check_washers("{at}.washers", fastener, hardware)
}

spec fn Design.washers_fit(self, fastener: Fastener, shaft: Hardware) -> Bool {
  every id in fastener.washers else [] {
    @bag.get(id) is some(washer) and washer.head_height is none and washer.diameter > shaft.diameter
  }
}

fn Design.check_washers(self, field: Str, fastener: Fastener, shaft: Hardware) {
  claim succeeds == @washers_fit(fastener, shaft)

  for id in fastener.washers else [] {
    washer = @bag.get(id) else fail invalid(field, "names something that isn't in the bag")
    if washer.head_height is not none { fail invalid(field, "names hardware that has a head") }
    if washer.diameter <= shaft.diameter {
      fail invalid(field, "names hardware that's no wider than the shaft it's on")
    }
  }
}

fn invalid(field: Str, message: Literal) -> error.Error {
  error.with_field(error.bad_request("{message}", code: "invalid_design"), field)
}
