// The stored data, and the rules that every change to it has to follow.
part proofs/state

import server/saved_state { Tx }
import server/store
import ./carton_codes { Code }
import ./design { Design, equal_designs_are_valid, equal_designs_share_pieces }
import ./leaflet { Approved, Leaflet, is_leaflet_of, is_sound }
import ./names { Id, Name }
import ./problems {
  equal_designs_share_names, equal_designs_share_points, has_distinct_names, has_no_bare_points,
}
import ./roles { Role }

pub data Product { name: Name }

// One version of a product's design. It may have problems, since writers save drafts too.
pub data Revision { design: Design, saved_by: Text, saved_at: Moment }

pub data Release { product: Id, batch: Id, revision: Int, released_by: Text, released_at: Moment }

pub data ReleaseIndexes { batch: store.Index<(Id, Id)> }

pub ReleaseIndexes is store.Indexes<Code, Release> {
  fn add_keys(edit self, _code: Code, release: Release) {
    @batch.add_unique((release.product, release.batch))
  }
}

pub type State {
  pub products: store.Table<Id, Product> = store.Table(),
  // By product and number, counting from 1.
  pub revisions: store.Table<(Id, Int), Revision> = store.Table(),
  // These two hold one thing, the leaflet for each carton, which `find_leaflet` looks up. The
  // batches that were built to one revision share its leaflet, which is kept by product and
  // revision.
  leaflets: store.Table<(Id, Int), Leaflet> = store.Table(),
  // A batch has its own instead, if an earlier build saved its revision's, and made it differently.
  own_leaflets: store.Table<Code, Leaflet> = store.Table(),
  pub readonly releases: store.Table<Code, Release, store.InMemory, ReleaseIndexes> = store.Table(),
}

pub State is store.Tables

pub const database = saved_state.Database<State>.new()

// Returns the new code for the batch's cartons. Panics if `approved` didn't come from the revision
// that's released. A design is approved before the write begins, so only comparing the two here can
// show that.
pub fn State.publish(edit self, release: Release, approved: Approved) -> Code {
  claim not (old @releases).has(result) and @releases.row(result) == release

  key = (release.product, release.revision)
  saved = @revisions.get(key) else panic("only a saved revision is released")
  if saved.design != approved.design { panic("the approved design is the released revision's") }
  proof equal_designs_share_names(approved.design, saved.design)
  proof equal_designs_share_points(approved.design, saved.design)
  proof equal_designs_share_leaflets(approved.leaflet, approved.design, saved.design)

  code = @draw_unused_code()
  @save_leaflet(code, key, approved)
  @releases.insert(code, release)
  code
}

// A code that already had a leaflet of its own would lead to that one. Every such code has a
// release too, but the proofs don't carry that fact from one change to the next, so both tables are
// asked.
fn State.draw_unused_code(self) -> Code {
  claim not @releases.has(result) and not @own_leaflets.has(result)

  var code = carton_codes.draw()
  while @releases.has(code) or @own_leaflets.has(code) { code = carton_codes.draw() }
  code
}

// A revision's first batch saves the shared leaflet. Cartons that are already packed rely on that
// one, so it's kept even if this build would make it differently.
fn State.save_leaflet(edit self, code: Code, key: (Id, Int), approved: Approved) {
  match @leaflets.get(key) {
    none => @leaflets.insert(key, approved.leaflet)
    some(shared) if shared == approved.leaflet => {
      proof equal_leaflets_are_alike(approved.leaflet, shared, approved.design)
    }
    some(_) => @own_leaflets.insert(code, approved.leaflet)
  }
}

// The leaflet for the cartons that have this code.
pub spec fn State.leaflet_for(self, code: Code) -> Leaflet? {
  release = try @releases.row(code)
  @own_leaflets.row(code) else @leaflets.row((release.product, release.revision))
}

// Returns the leaflet for a code that was given out. `release` is that code's.
pub fn State.find_leaflet(self, code: Code, release: Release) -> Leaflet {
  proved require @releases.row(code) == release
  claim @leaflet_for(code) is some(leaflet) and identical(result, leaflet)

  @own_leaflets.get(code)
    else @leaflets.get((release.product, release.revision))
    else panic("every release has a leaflet")
}

// Whether the leaflet is sound, and was made from the design that's saved under this key.
pub spec fn State.leaflet_matches_revision(self, key: (Id, Int), leaflet: Leaflet) -> Bool {
  is_sound(leaflet) and @revisions.row(key) is some(saved) and is_leaflet_of(leaflet, saved.design)
}

// Whether the release's leaflet matches its revision, and that has distinct names and no bare
// points. This is asked only of a new release, since an earlier build's may not meet it.
spec fn State.release_meets_todays_rules(self, code: Code, release: Release) -> Bool {
  key = (release.product, release.revision)
  @revisions.row(key) is some(saved)
    and has_distinct_names(saved.design)
    and has_no_bare_points(saved.design)
    and @leaflet_for(code) is some(leaflet)
    and @leaflet_matches_revision(key, leaflet)
}

// Whether `leaflet_matches_revision` holds for every shared leaflet and every code, and not just
// those that one change adds.
pub spec fn State.all_leaflets_match_revisions(self) -> Bool {
  (every key: (Id, Int) {
    if @leaflets.row(key) is some(leaflet) { @leaflet_matches_revision(key, leaflet) }
  })
    and every code: Code {
      if @releases.row(code) is some(release) {
        @leaflet_for(code) is some(leaflet)
          and @leaflet_matches_revision((release.product, release.revision), leaflet)
      }
    }
}

pub proof fn new_state_has_matching_leaflets() { claim State {}.all_leaflets_match_revisions() }

pub State is saved_state.Stored {
  keeps_members = true

  fn rules(before: State, after: State, edit tx: Tx) {
    State { products, revisions, leaflets, own_leaflets, releases } = after

    products_stay = products.all_changes(before.products, (_, _, product) => product is not none)
    kept_products_stay = tx.keeps_rule("a product is never removed", products_stay)
    proved require kept_products_stay

    // An engineer releases a revision by its number, so that has to be the design that they read.
    revisions_stay = revisions.all_old_rows(before.revisions, _ => false)
    kept_revisions_stay = tx.keeps_rule("a revision is never changed or removed", revisions_stay)
    proved require kept_revisions_stay

    // A carton's code leads to a release, and that to a leaflet. These three keep both links fixed.
    releases_stay = releases.all_old_rows(before.releases, _ => false)
    kept_releases_stay = tx.keeps_rule("a release is never changed or removed", releases_stay)
    proved require kept_releases_stay

    leaflets_stay = leaflets.all_old_rows(before.leaflets, _ => false)
      and own_leaflets.all_changes(
        before.own_leaflets,
        (code, was, _) => was is none and releases.has(code) and not before.releases.has(code),
      )
    kept_leaflets_stay =
      tx.keeps_rule("a leaflet is never changed, replaced or removed", leaflets_stay)
    proved require kept_leaflets_stay

    // `leaflets` is enough to look at, since a batch gets its own only if its revision has one
    // there.
    has_leaflet = releases.all_new_values(
      before.releases,
      release => (release.product, release.revision),
      key => leaflets.has(key),
    )
    kept_has_leaflet = tx.keeps_rule("every release has a leaflet", has_leaflet)
    proved require kept_has_leaflet

    is_engineer = tx.role >= Role.engineer.rank
    only_engineers = releases.all_changes(before.releases, (_, _, _) => is_engineer)
    kept_only_engineers = tx.keeps_rule("only an engineer releases a leaflet", only_engineers)
    proved require kept_only_engineers

    // These are proved but aren't run, since a large leaflet would hold up every other write.
    if not tx.skips_proof {
      proved require every key: (Id, Int) {
        if leaflets.row(key) is some(added) and before.leaflets.row(key) is none {
          after.leaflet_matches_revision(key, added)
        }
      }

      // This is about the release, since an earlier build may have saved its revision's leaflet.
      proved require every code: Code {
        if releases.row(code) is some(added) and before.releases.row(code) is none {
          after.release_meets_todays_rules(code, added)
        }
      }

      proved require if before.all_leaflets_match_revisions() {
        after.all_leaflets_match_revisions()
      }

      // The harm itself: a carton that's been packed never gets another leaflet, or loses its own.
      proved require every code: Code {
        if before.leaflet_for(code) is some(packed) {
          after.leaflet_for(code) is some(now) and identical(now, packed)
        }
      }
    }
  }
}
