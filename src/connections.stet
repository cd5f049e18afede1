// A copy of the server has a pool of connections to the database, and one spare. The spare is kept
// for ending or replacing a token, since that token's own requests may be holding all of the pool.
import settings
import server/db { Database }

// Both limits are set from this, so they're one apart whatever the library's own default is.
const default_pool_size = 16

// The library counts the connections of both together, and each only takes one while that count is
// under its own limit. So the last is always free for `with_spare`, whose limit is one higher.
pub data Connections { usual: Database, with_spare: Database }

pub fn open() -> Connections {
  Connections { usual: open_pool(spares: 0), with_spare: open_pool(spares: 1) }
}

fn open_pool(spares: Int) -> Database {
  // Writes to one survey all touch the same quotas, so serializable transactions would keep
  // conflicting. They wait for a lock instead (`access.take_turn`).
  var opened = db.open_from_settings(db.all_read_committed())
  opened.set_max_connections((settings.int("SQL_POOL", 1) else default_pool_size) + spares)
  opened
}
