part of diff

spec fn put_of(entry: Entry) -> Change {
  Change { key: entry.record.key, value: entry.record.value }
}

spec fn del_of(entry: Entry) -> Change { Change { key: entry.record.key, value: none } }

spec fn has_key(entries: [Entry], entry: Entry) -> Bool {
  any other in entries { other.record.key == entry.record.key }
}

spec fn has_record(entries: [Entry], entry: Entry) -> Bool {
  any other in entries { other.record == entry.record }
}

spec fn is_deleted_first(before: [Entry], after: [Entry]) -> Bool {
  before.size > 0
    and (after.size == 0
      or (before[0].route, before[0].record.key) < (after[0].route, after[0].record.key))
}

spec fn differences(before: [Entry], after: [Entry]) -> List<Change> {
  decreases before.size + after.size

  if is_deleted_first(before, after) {
    return [del_of(before[0])] + differences(before[1..], after)
  }

  entry = after.first() else return []
  is_stored = before.size > 0 and before[0].record.key == entry.record.key
  rest = differences(before[Int(is_stored)..], after[1..])
  if is_stored and before[0].record.value == entry.record.value {
    rest
  } else {
    [put_of(entry)] + rest
  }
}

proof fn differences_are_exact(before: [Entry], after: [Entry], hasher: Hasher) {
  require batch.are_strict(before, hasher), batch.are_strict(after, hasher)
  decreases before.size + after.size
  claim are_just_differences(differences(before, after), before, after)

  if is_deleted_first(before, after) {
    differences_are_exact(before[1..], after, hasher)
    prove not has_key(after, before[0])
  } else if after.first() is some(entry) {
    rest = before[Int(before.size > 0 and before[0].record.key == entry.record.key)..]
    differences_are_exact(rest, after[1..], hasher)
    prove not has_key(rest, entry) and not has_key(after[1..], entry)
  }
}

proof fn differences_lead_there(
  changes: [Change],
  before: [Entry],
  after: [Entry],
  hasher: Hasher,
) {
  require batch.are_strict(before, hasher), batch.are_strict(after, hasher)
  require are_just_differences(changes, before, after)
  claim batch.are_left(batch.pairs(after), batch.pairs(before), changes)
}
