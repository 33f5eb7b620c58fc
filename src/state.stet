// The stored data, and the rules that every change to it has to follow.
import server/saved_state { Tx }
import server/store
import ./names { Id, Name }

pub data Product { name: Name }

pub type State { pub products: store.Table<Id, Product> = store.Table() }
pub State is store.Tables

pub const database = saved_state.Database<State>.new()

pub State is saved_state.Stored {
  keeps_members = true

  fn rules(before: State, after: State, edit tx: Tx) {
    State { products } = after

    products_stay = products.all_changes(before.products, (_, _, product) => product is not none)
    kept_products_stay = tx.keeps_rule("a product is never removed", products_stay)
    proved require kept_products_stay
  }
}
