// The changes to a count's plan that this device holds, in any of the browser's tabs.
import drafts

// The Plan tab's address may have a slash on the end.
fn changes(count_id: Str) -> List<drafts.Summary> {
  drafts.all.filter(kept => kept.path.starts_with("/counts/{count_id}/plan"))
}

pub fn exists(count_id: Str) -> Bool { not changes(count_id).is_empty() }

pub fn discard(count_id: Str) {
  for kept in changes(count_id) { drafts.discard(kept) }
}
