// The routes with which writers check designs and save them.
import error
import json { Json }
import server/http { Created, Reply, Request, Response }
import server/verbs { Verbs }
import ./accounts
import ./design { Design }
import ./names { Id }
import ./paging { Listing, Wanted }
import ./report { Report }
import ./roles { Writer }
import ./state { database, Revision }

pub fn add_routes(edit router: http.Router<Text>) {
  router.with(http.Options { max_body: 8 << 20 }, group => {
    group.read("POST /checks", try_out)
    group.write("POST /products/:product/revisions", save)
  })

  router.read("GET /products/:product/revisions", list)
  router.read("GET /products/:product/revisions/:revision", show)
  router.read("GET /products/:product/revisions/:revision/report", show_report)
}

fn try_out(_: Writer, request: Request, design: Design) -> Report {
  request.compute(() => Report.on(design))
}

data Saved is Json { revision: Int, report: Report }

fn save(caller: Writer, request: Request, product: Id, design: Design) -> Response {
  report = request.compute(() => Report.on(design))
  database.write(request, caller, (state, tx) => {
    if not state.products.has(product) { fail error.not_found() }
    revision = state.revisions.count_under(product) + 1
    saved = Revision { design, saved_by: accounts.author_name(tx), saved_at: tx.now }
    state.revisions.insert((product, revision), saved)
    Created(Saved { revision, report }).respond()
  })
}

data Summary is Json { revision: Int, title: Text, saved_by: Text, saved_at: Moment }

// The newest comes first.
fn list(_: Writer, request: Request, product: Id, wanted: Wanted) -> Listing<Summary> {
  database.read(request, state => {
    if not state.products.has(product) { fail error.not_found() }
    rows = state.revisions.all().under(product).reversed()
    Listing.of(rows.page(wanted.from, wanted.limit, ((_, revision), saved) => {
      Summary {
        revision,
        title: saved.design.title,
        saved_by: saved.saved_by,
        saved_at: saved.saved_at,
      }
    }))
  })
}

// Fails with 404 if there's no such revision.
pub fn find(product: Id, revision: Int) -> Revision {
  error.found(database.state().revisions.get((product, revision)))
}

data RevisionView is Json { revision: Int, saved_by: Text, saved_at: Moment, design: Design }

fn show(_: Writer, product: Id, revision: Int) -> RevisionView {
  Revision { design, saved_by, saved_at } = find(product, revision)
  RevisionView { revision, saved_by, saved_at, design }
}

fn show_report(_: Writer, request: Request, product: Id, revision: Int) -> Report {
  design = find(product, revision).design
  request.compute(() => Report.on(design))
}
