// Helpers for scenes that go straight to the database.
import error
import sql
import server/db
import server/test_db

// Sends a statement as a new route or another program might, and returns whether it was committed.
pub fn is_accepted(statement: sql.Statement) -> Bool {
  with db.Pool = db.new_pool(), db.Db = test_db.of_scene() {
    db.transaction(tx => tx.must_change(statement)) catch error.Error { status: 500, .. } {
      return false
    }
  }

  true
}

pub fn saved_references(release: Int) -> Text {
  with db.Pool = db.new_pool(), db.Db = test_db.of_scene() {
    db.all<Text>("select reference from release_reference where release_id = {release} order by 1")
      .join(" ")
  }
}
