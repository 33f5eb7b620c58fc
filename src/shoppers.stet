// The routes with which anyone gets the leaflet for a carton.
import error
import json { Json }
import server/http { Anyone, Response }
import server/page
import server/verbs { Verbs }
import ./carton_codes
import ./leaflet { Leaflet }
import ./names { Id }
import ./pages
import ./state { database }

pub fn add_routes(edit router: http.Router<Text>) {
  router.read("GET /", show_page)
  router.read("GET /leaflets/:code", show)
}

// Unlike a Release, this doesn't name any staff.
data Published is Json {
  carton_code: Text,
  product: Id,
  batch: Id,
  revision: Int,
  leaflet: Leaflet,
}

fn find(typed: Str) -> Published? {
  code = try carton_codes.read(typed)
  state = database.state()
  release = try state.releases.get(code)
  Published {
    carton_code: carton_codes.printed(code),
    product: release.product,
    batch: release.batch,
    revision: release.revision,
    leaflet: state.leaflets.get((release.product, release.revision))
      else panic("every release has a leaflet"),
  }
}

fn show(_: Anyone, code: Str) -> Published { error.found(find(code)) }

data Search is http.Query { code: Text? }

fn show_page(_: Anyone, search: Search) -> Response {
  typed = search.code else return page.html(200, pages.ask_for_code(was_not_found: false))
  found = find(typed) else return page.html(404, pages.ask_for_code(was_not_found: true))
  page.html(200, pages.show_leaflet(found.carton_code, found.leaflet))
}
