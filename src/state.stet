// The stored data, and the rules that every change to it has to follow.
import server/saved_state { Tx }
import server/store
import ./design { Design }
import ./names { Id, Name }

pub data Product { name: Name }

// One version of a product's design. It may have problems, since writers save drafts too.
pub data Revision { design: Design, saved_by: Text, saved_at: Moment }

pub type State {
  pub products: store.Table<Id, Product> = store.Table(),
  // By product and number, counting from 1.
  pub revisions: store.Table<(Id, Int), Revision> = store.Table(),
}

pub State is store.Tables

pub const database = saved_state.Database<State>.new()

pub State is saved_state.Stored {
  keeps_members = true

  fn rules(before: State, after: State, edit tx: Tx) {
    State { products, revisions } = after

    products_stay = products.all_changes(before.products, (_, _, product) => product is not none)
    kept_products_stay = tx.keeps_rule("a product is never removed", products_stay)
    proved require kept_products_stay

    // An engineer releases a revision by its number, so that has to be the design that they read.
    revisions_stay = revisions.all_old_rows(before.revisions, _ => false)
    kept_revisions_stay = tx.keeps_rule("a revision is never changed or removed", revisions_stay)
    proved require kept_revisions_stay
  }
}
