// The routes with which anyone gets the leaflet for a carton.
import error
import json { Json }
import server/http { Anyone, Response }
import server/page
import server/verbs { Verbs }
import ./carton_codes
import ./leaflet { Leaflet, is_leaflet_of, is_sound }
import ./names { Id }
import ./pages
import ./state { database, State }

pub fn add_routes(edit router: http.Router<Text>) {
  router.read("GET /", show_page)
  router.read("GET /leaflets/:code", show)
}

// Unlike a Release, this doesn't name any staff.
data Published is Json {
  carton_code: Text,
  product: Id,
  batch: Id,
  revision: Int,
  leaflet: Leaflet,
}

fn find(state: State, typed: Str) -> Published? {
  // Every code that was given out works, and no other does.
  claim (result is not none)
    == (carton_codes.read(typed) is some(code) and state.releases.row(code) is not none)

  claim if result is some(found) {
    carton_codes.read(typed) is some(code)
      and state.releases.row(code) is some(release)
      and found.carton_code == carton_codes.printed(code)
      and (found.product, found.batch, found.revision)
        == (release.product, release.batch, release.revision)
      and state.leaflet_for(code) is some(leaflet)
      and identical(found.leaflet, leaflet)
  }

  // What a shopper is given can be followed, and is for the design that their batch was built to.
  claim if state.all_leaflets_match_revisions() and result is some(found) {
    is_sound(found.leaflet)
      and state.revisions.row((found.product, found.revision)) is some(saved)
      and is_leaflet_of(found.leaflet, saved.design)
  }

  code = try carton_codes.read(typed)
  release = try state.releases.get(code)
  Published {
    carton_code: carton_codes.printed(code),
    product: release.product,
    batch: release.batch,
    revision: release.revision,
    leaflet: state.find_leaflet(code, release),
  }
}

// The handlers only pass the data on to the two functions that privacy.stet is about, so put any
// new logic in those.
fn show(_: Anyone, code: Str) -> Response { json_reply(database.state(), code) }

data Search is http.Query { code: Text? }

fn show_page(_: Anyone, search: Search) -> Response { page_reply(database.state(), search.code) }

pub fn json_reply(state: State, typed: Str) -> Response {
  http.json_of(200, error.found(find(state, typed)))
}

pub fn page_reply(state: State, code: Text?) -> Response {
  typed = code else return page.html(200, pages.ask_for_code(was_not_found: false))
  found = find(state, typed) else return page.html(404, pages.ask_for_code(was_not_found: true))
  page.html(200, pages.show_leaflet(found.carton_code, found.leaflet))
}
