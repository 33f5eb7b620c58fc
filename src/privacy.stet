// Proves that shoppers learn nothing about what hasn't been released. Nothing calls this code.
import error
import server/http { Response }
import server/store
import ./names { Id }
import ./shoppers
import ./state { Product, Revision, State }

// Every public route that reads the stored data. Add a case for each new one.
pub type Get = leaflet(code: Text) | page(code: Text?)

type Outcome = replied(Response) | refused(error.Error)

fn outcome_of(state: State, get: Get) -> Outcome {
  response = match get {
    :leaflet(code) => shoppers.json_reply(state, code)
    :page(code) => shoppers.page_reply(state, code)
  } catch refusal {
    return :refused(refusal)
  }

  :replied(response)
}

// Whatever products and revisions there are, a shopper gets the same reply, or the same refusal.
pub fn drafts_change_no_reply(
  edit state: State,
  get: Get,
  take products: store.Table<Id, Product>,
  take revisions: store.Table<(Id, Int), Revision>,
) -> ProofOnly<Bool> fails nothing {
  claim result

  before = outcome_of(state, get)
  state.products = products
  state.revisions = revisions
  after = outcome_of(state, get)
  proof_only(identical(before, after))
}
