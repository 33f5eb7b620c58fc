// The routes with which an engineer releases a leaflet for a production batch.
import error
import json { Json }
import server/http { Request, Response }
import server/verbs { Verbs }
import ./accounts
import ./carton_codes { Code }
import ./leaflet { Approved }
import ./names { Id }
import ./paging { Listing, Wanted }
import ./revisions
import ./roles { Engineer, Role, Writer }
import ./state { database, Release, State }

pub fn add_routes(edit router: http.Router<Text>) {
  router.write("PUT /products/:product/batches/:batch", release)
  router.read("GET /products/:product/batches", list)
}

data BatchView is Json {
  batch: Id,
  revision: Int,
  carton_code: Text,
  released_by: Text,
  released_at: Moment,
}

fn view(code: Code, released: Release) -> BatchView {
  Release { batch, revision, released_by, released_at, .. } = released
  BatchView { batch, revision, carton_code: carton_codes.printed(code), released_by, released_at }
}

// There's no default of "the latest", since a writer may save another while the engineer reads.
data Choice is Json { revision: Int }

fn release(
  engineer: Engineer,
  request: Request,
  product: Id,
  batch: Id,
  choice: Choice,
) -> Response {
  claim before release_once(_, wanted, _) {
    wanted.product == product and wanted.batch == batch and wanted.revision == choice.revision
  }

  claim before find_repeat(_, of_product, of_batch, revision) {
    of_product == product and of_batch == batch and revision == choice.revision
  }

  // A repeat isn't judged again, since an earlier build may have released what this one wouldn't.
  if find_repeat(database.state(), product, batch, choice.revision) is some((code, earlier)) {
    return http.json_of(200, view(code, earlier))
  }

  // A revision never changes, so it can be checked before the write, without holding up others.
  design = revisions.find(product, choice.revision).design
  approved = request.compute(() => leaflet.approve(design)) else fail error.conflict(
    "That revision has problems, which its report lists.",
    code: "has_problems",
  )

  database.write(request, engineer.caller, (state, tx) => {
    // The route has asked for this role already, but the proof of State.rules only sees the change.
    if tx.role < Role.engineer.rank { fail error.forbidden() }

    wanted = Release {
      product,
      batch,
      revision: choice.revision,
      released_by: accounts.author_name(tx),
      released_at: tx.now,
    }

    Outcome { code, released, is_new } = release_once(edit state, wanted, approved)
    http.json_of(if is_new { 201 } else { 200 }, view(code, released))
  })
}

// Returns the batch's code and release, if it was released with this revision.
fn find_repeat(state: State, product: Id, batch: Id, revision: Int) -> (Code, Release)? {
  claim if result is some((code, earlier)) {
    state.releases.row(code) == earlier
      and (earlier.product, earlier.batch, earlier.revision) == (product, batch, revision)
  }

  (code, earlier) = try state.releases.find(it => it.batch, (product, batch))
  if earlier.revision == revision { (code, earlier) } else { none }
}

data Outcome { code: Code, released: Release, is_new: Bool }

// Fails with 409 if the batch was released with another revision.
fn release_once(edit state: State, wanted: Release, approved: Approved) -> Outcome {
  // The code that's printed on the cartons is saved, with the batch and revision that were asked
  // for.
  claim if succeeds {
    state.releases.row(result.code) == result.released
      and is_same_batch(result.released, wanted)
      and result.released.revision == wanted.revision
  }

  // Only a batch that has no code yet gets one, and such a batch is never refused.
  claim (succeeds and result.is_new) == every code: Code {
    if (old state).releases.row(code) is some(earlier) { not is_same_batch(earlier, wanted) }
  }

  claim if fails {
    any code: Code {
      state.releases.row(code) is some(earlier)
        and is_same_batch(earlier, wanted)
        and earlier.revision != wanted.revision
    }
  }

  if state.releases.find(it => it.batch, (wanted.product, wanted.batch)) is some((code, earlier)) {
    if earlier.revision == wanted.revision {
      return Outcome { code, released: earlier, is_new: false }
    }

    fail error.conflict(
      "That batch was released with revision {earlier.revision}.",
      code: "already_released",
    )
  }

  Outcome { code: state.publish(wanted, approved), released: wanted, is_new: true }
}

spec fn is_same_batch(a: Release, b: Release) -> Bool {
  a.product == b.product and a.batch == b.batch
}

fn list(_: Writer, request: Request, product: Id, wanted: Wanted) -> Listing<BatchView> {
  database.read(request, state => {
    if not state.products.has(product) { fail error.not_found() }
    rows = state.releases.all_by(it => it.batch).under(product)
    Listing.of(rows.page(wanted.from, wanted.limit, (code, released) => view(code, released)))
  })
}
