// Divides the resort's fee among the changes on a shared charter. That takes a look inside all of
// them, whoever is asking, so it's done in this module.
part of state

// The ids of a shared charter's changes, oldest first.
pub fn State.ids_aboard(self, charter_id: Str) -> List<Text> {
  claim result.strictly_sorted((a, b) => a < b)
  claim every id: Text { result.has(id) == @is_aboard(id, charter_id) }

  @changes.all_with_key(it => it.aboard, charter_id).keys()
}

// The portion of each change on a shared charter, by id. One that's on order has none, since an
// order keeps its quote. A claim in main.stet says who may call this.
pub fn State.portions_on(self, charter_id: Str) -> Map<Text, Portion> {
  spec spec_ids = @ids_aboard(charter_id)
  claim result.size == 0
    or spec_ids.sum(id => result.get(id)?.part.units else 0) == @charter_fee.units

  ids = @ids_aboard(charter_id)
  aboard = ids.map(id => opened(@changes.get(id) else panic("it's in the index")))
  if aboard.any(saved => saved.stage is not :open) { return Map() }
  portions = change.portions(aboard, @charter_fee)
  Map.of(List.filled_by(ids.size, i => (copy ids[i], portions[i])), pair => pair)
}

pub fn State.portion_of(self, change_id: Str) -> Portion? {
  berth = try opened(try @changes.get(change_id)).berth
  @portions_on(berth.charter_id).get(change_id)
}
