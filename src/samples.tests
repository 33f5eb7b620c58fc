// Designs that several tests share.
import json
import ./design { Design }

pub const bench_json: Str = embed "../examples/bench.json"

// A rail is bolted between two ends. The seat's skirts then hang over both bolts.
pub fn bench() -> Design { json.decode<Design>(bench_json) catch e { panic("{e}") } }
