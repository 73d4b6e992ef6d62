// Who may see and do what. Handlers look inside rows only through these functions.
import server/http { SignedIn }
import server/private_rows { Private }
import ./design { Design }

// Returns none unless the design is the caller's own.
pub fn read_design(caller: SignedIn<Text>, stored: Private<Design>) -> Design? {
  claim if result is not none { stored.owner == caller.id }

  stored.read(private_rows.read_as(caller.id))
}
