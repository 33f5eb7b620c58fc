// The routes with which anyone gets the leaflet for a carton.
import error
import json { Json }
import server/http { Anyone }
import server/verbs { Verbs }
import ./carton_codes
import ./leaflet { Leaflet }
import ./names { Id }
import ./state { database }

pub fn add_routes(edit router: http.Router<Text>) { router.read("GET /leaflets/:code", show) }

// Unlike a Release, this doesn't name any staff.
data Published is Json {
  carton_code: Text,
  product: Id,
  batch: Id,
  revision: Int,
  leaflet: Leaflet,
}

fn find(typed: Str) -> Published? {
  code = try carton_codes.read(typed)
  state = database.state()
  release = try state.releases.get(code)
  Published {
    carton_code: carton_codes.printed(code),
    product: release.product,
    batch: release.batch,
    revision: release.revision,
    leaflet: state.leaflets.get((release.product, release.revision))
      else panic("every release has a leaflet"),
  }
}

fn show(_: Anyone, code: Str) -> Published { error.found(find(code)) }
