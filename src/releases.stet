// The routes with which an engineer releases a leaflet for a production batch.
import error
import json { Json }
import server/http { Request, Response }
import server/verbs { Verbs }
import ./accounts
import ./carton_codes { Code }
import ./leaflet
import ./names { Id }
import ./paging { Listing, Wanted }
import ./revisions
import ./roles { Engineer, Writer }
import ./state { database, Release }

pub fn add_routes(edit router: http.Router<Text>) {
  router.write("PUT /products/:product/batches/:batch", release)
  router.read("GET /products/:product/batches", list)
}

data BatchView is Json {
  batch: Id,
  revision: Int,
  carton_code: Text,
  released_by: Text,
  released_at: Moment,
}

fn view(code: Code, released: Release) -> BatchView {
  Release { batch, revision, released_by, released_at, .. } = released
  BatchView { batch, revision, carton_code: carton_codes.printed(code), released_by, released_at }
}

// There's no default of "the latest", since a writer may save another while the engineer reads.
data Choice is Json { revision: Int }

fn release(
  engineer: Engineer,
  request: Request,
  product: Id,
  batch: Id,
  choice: Choice,
) -> Response {
  // A revision never changes, so it can be checked before the write, without holding up others.
  design = revisions.find(product, choice.revision).design
  approved = request.compute(() => leaflet.approve(design)) else fail error.conflict(
    "That revision has problems, which its report lists.",
    code: "has_problems",
  )

  database.write(request, engineer.caller, (state, tx) => {
    if state.releases.find(it => it.batch, (product, batch)) is some((code, earlier)) {
      if earlier.revision == choice.revision { return http.json_of(200, view(code, earlier)) }
      fail error.conflict(
        "That batch was released with revision {earlier.revision}.",
        code: "already_released",
      )
    }

    released = Release {
      product,
      batch,
      revision: choice.revision,
      released_by: accounts.author_name(tx),
      released_at: tx.now,
    }

    http.json_of(201, view(state.publish(released, approved), released))
  })
}

fn list(_: Writer, request: Request, product: Id, wanted: Wanted) -> Listing<BatchView> {
  database.read(request, state => {
    if not state.products.has(product) { fail error.not_found() }
    rows = state.releases.all_by(it => it.batch).under(product)
    Listing.of(rows.page(wanted.from, wanted.limit, (code, released) => view(code, released)))
  })
}
