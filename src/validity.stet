// What a design's fasteners have to get right before it's checked or saved at all. If they don't,
// it gets 400.
part of design

pub spec fn Design.has_valid_fasteners(self) -> Bool {
  (every _, hardware in @bag {
    (hardware.head_height is none) == (hardware.head_diameter is none)
  })
    and (every id, fastener in @fasteners { @is_valid_fastener(id, fastener) })
    and @shares_no_barrel_nut()
}

fn Design.check_fasteners(self) {
  claim succeeds == @has_valid_fasteners()

  for id, hardware in @bag { check_head(id, hardware) }
  for id, fastener in @fasteners { @check_fastener(id, fastener) }
  @check_barrel_nuts()
}

fn check_head(id: Id, hardware: Hardware) {
  match (hardware.head_height, hardware.head_diameter) {
    (some(_), none) => fail invalid("bag.{id}.head_diameter", "is needed with head_height")
    (none, some(_)) => fail invalid("bag.{id}.head_height", "is needed with head_diameter")
    else => {}
  }
}

// Whether the fastener has an id of its own, and names only what the design has and what fits it.
pub spec fn Design.is_valid_fastener(self, id: Id, fastener: Fastener) -> Bool {
  not @parts.has(id)
    and @bag.get(fastener.hardware) is some(hardware)
    and @tools.has(fastener.tool)
    and if fastener.onto is none {
      @is_valid_ordinary(id, fastener, hardware)
    } else {
      @is_valid_nut(fastener, hardware)
    }
}

fn Design.check_fastener(self, id: Id, fastener: Fastener) {
  proved require @fasteners.get(id) == fastener
  claim succeeds == @is_valid_fastener(id, fastener)

  if @parts.has(id) { fail invalid("fasteners.{id}", "has the same id as a part") }
  hardware = @hardware_of(id, fastener)
  if not @tools.has(fastener.tool) {
    fail invalid("fasteners.{id}.tool", "isn't one of the tools")
  }

  if fastener.onto is some(bolt) {
    @check_nut(id, fastener, hardware, bolt)
  } else {
    @check_ordinary(id, fastener, hardware)
  }
}

fn Design.hardware_of(self, id: Id, fastener: Fastener) -> read Hardware {
  @bag.get(fastener.hardware) else fail invalid("fasteners.{id}.hardware", "isn't in the bag")
}

spec fn Design.is_valid_ordinary(self, id: Id, fastener: Fastener, hardware: Hardware) -> Bool {
  fastener.joins is some(joins)
    and joins.all(part => @parts.has(part))
    and (every part in fastener.receives else [] { @parts.has(part) and not joins.has(part) })
    and @washers_fit(fastener, hardware)
    and if fastener.barrel_nut is some(other_id) {
      other_id != id and @fasteners.get(other_id) is some(other) and other.onto is none
    }
}

fn Design.check_ordinary(self, id: Id, fastener: Fastener, hardware: Hardware) {
  claim succeeds == @is_valid_ordinary(id, fastener, hardware)

  at = "fasteners.{id}"
  joins = fastener.joins else fail error.with_field(error.bad_request("is needed"), "{at}.joins")
  if not joins.all(part => @parts.has(part)) {
    fail invalid("{at}.joins", "names something that isn't a part")
  }

  for part in fastener.receives else [] {
    if not @parts.has(part) {
      fail invalid("{at}.receives", "names something that isn't a part")
    }

    if joins.has(part) { fail invalid("{at}.receives", "names a part that it joins") }
  }

  @check_washers("{at}.washers", fastener, hardware)
  if fastener.barrel_nut is some(other) { _ = @other_fastener("{at}.barrel_nut", id, other) }
}

spec fn Design.is_valid_nut(self, nut: Fastener, hardware: Hardware) -> Bool {
  nut.joins is none
    and nut.receives is none
    and nut.barrel_nut is none
    and nut.onto is some(id)
    and @fasteners.get(id) is some(bolt)
    and bolt.onto is none
    and nut.direction.is_opposite(bolt.direction)
    and @bag.get(bolt.hardware) is some(shaft)
    and hardware.diameter > shaft.diameter
    and @washers_fit(nut, shaft)
}

fn Design.check_nut(self, id: Id, nut: Fastener, hardware: Hardware, bolt_id: Id) {
  proved require @fasteners.get(id) == nut and nut.onto == bolt_id
  claim succeeds == @is_valid_nut(nut, hardware)

  at = "fasteners.{id}"
  if nut.joins is not none { fail invalid("{at}.joins", "can't be given with onto") }
  if nut.receives is not none { fail invalid("{at}.receives", "can't be given with onto") }
  if nut.barrel_nut is not none { fail invalid("{at}.barrel_nut", "can't be given with onto") }

  bolt = @other_fastener("{at}.onto", id, bolt_id)
  if not nut.direction.is_opposite(bolt.direction) {
    fail invalid("{at}.direction", "must be opposite to its bolt's")
  }

  shaft = @hardware_of(bolt_id, bolt)
  if hardware.diameter <= shaft.diameter {
    fail invalid("{at}.hardware", "is no wider than the shaft it's on")
  }

  @check_washers("{at}.washers", nut, shaft)
}

fn Design.other_fastener(self, field: Str, id: Id, other_id: Id) -> read Fastener {
  if other_id != id and @fasteners.get(other_id) is some(other) and other.onto is none {
    return other
  }

  fail invalid(field, "must name another fastener that isn't a nut")
}

spec fn Design.washers_fit(self, fastener: Fastener, shaft: Hardware) -> Bool {
  every id in fastener.washers else [] {
    @bag.get(id) is some(washer) and washer.head_height is none and washer.diameter > shaft.diameter
  }
}

fn Design.check_washers(self, field: Str, fastener: Fastener, shaft: Hardware) {
  claim succeeds == @washers_fit(fastener, shaft)

  for id in fastener.washers else [] {
    washer = @bag.get(id) else fail invalid(field, "names something that isn't in the bag")
    if washer.head_height is not none { fail invalid(field, "names hardware that has a head") }
    if washer.diameter <= shaft.diameter {
      fail invalid(field, "names hardware that's no wider than the shaft it's on")
    }
  }
}

spec fn Design.shares_no_barrel_nut(self) -> Bool {
  opaque

  every id, bolt in @fasteners {
    every other_id, other in @fasteners {
      if bolt.barrel_nut is not none and bolt.barrel_nut == other.barrel_nut { id == other_id }
    }
  }
}

fn Design.check_barrel_nuts(self) {
  claim succeeds == @shares_no_barrel_nut()

  var bolts = Map<Id, Id>()  // by barrel nut
  for id, bolt in @fasteners {
    invariant every done, earlier in @fasteners {
      if not _rest.has(done) and earlier.barrel_nut is some(taken) { bolts.get(taken) == done }
    }

    invariant every taken, done in bolts {
      not _rest.has(done) and @fasteners.get(done)?.barrel_nut == taken
    }

    barrel_nut = bolt.barrel_nut else continue
    if bolts.has(barrel_nut) {
      fail invalid("fasteners.{id}.barrel_nut", "is another bolt's too")
    }

    bolts[barrel_nut] = id
  }
}

fn invalid(field: Str, message: Literal) -> error.Error {
  error.with_field(error.bad_request("{message}", code: "invalid_design"), field)
}
