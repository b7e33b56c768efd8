// A form's side of src/setbacks.stet. EditChangeScreen is the one to copy.
import calls { CallError }
import ../../src/setbacks { KnownSetbacks }

// Only a screen can await a query, so it fetches `at_first`, along with what its form first shows.
pub helper known_setbacks(wedding_id: Text, at_first: KnownSetbacks) {
  var latest = at_first

  // Gives `call` what the manager knows. If it's stopped for a setback, they've now been told of
  // that, so their next press goes through.
  pub fn send<T: Owned>(call: fn(KnownSetbacks?) -> T fails CallError) -> T {
    await call(@latest) catch refusal {
      if refusal.code == "setback" { @latest = await Server.setbacks.line_counts(wedding_id) }
      fail refusal
    }
  }
}
