// What a test needs to run the server. A .tests file gets it by saying `with main`.
import keys { FakeKeys }
import server/scenarios
import ./firm { admin_token }

with scenarios

// The test database accepts any client, so its password is empty.
with Keys, KeyChecks =
  FakeKeys.with_keys([("DATABASE_URL", "".bytes), ("ADMIN_TOKEN", admin_token.bytes)])
