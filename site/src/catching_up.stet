// What a form's manager has heard of, so that the server can stop them for a newer setback.
import calls { CallError }
import ../../src/setbacks { LineCounts }

pub helper catching_up(wedding_id: Text, at_first: LineCounts) {
  var counts = at_first
  pub live known: LineCounts? = @counts

  // Returns a save's refusal. If that tells them of a setback, their next press goes through.
  pub fn hear(refusal: CallError) -> CallError {
    if refusal.code == "setback" { @counts = await Server.setbacks.line_counts(wedding_id) }
    refusal
  }
}
