// The routes for products.
import error
import json { Json }
import server/http { Created, Reply, Request, Response }
import server/verbs { Verbs }
import ./names { Id, Name }
import ./paging { Listing, Wanted }
import ./roles { Writer }
import ./state { database, Product }

pub fn add_routes(edit router: http.Router<Text>) {
  router.write("POST /products", create)
  router.read("GET /products", list)
}

data ProductView is Json { id: Id, name: Name }

fn create(caller: Writer, request: Request, new: ProductView) -> Response {
  database.write(request, caller, (state, _) => {
    if state.products.has(new.id) { fail error.conflict("A product has that id.", code: "taken") }
    state.products.insert(new.id, Product { name: new.name })
    Created(new).respond()
  })
}

fn list(_: Writer, request: Request, wanted: Wanted) -> Listing<ProductView> {
  database.read(request, state => {
    Listing.of(state.products.all()
      .page(wanted.from, wanted.limit, (id, product) => { ProductView { id, name: product.name } }))
  })
}
