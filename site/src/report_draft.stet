// What a report's draft holds, whether it's in the form or kept on the device.
import drafts
import editing { Draft }
import ../../share/sighting { Details }

// A kept report's fields can only be told apart by their labels, so the form has to use these.
pub const post_label = "Post"
pub const time_label = "Time"

// It has no species and no number. The post and the time don't count, since they're filled in for
// the watcher.
pub fn is_empty(draft: Draft<Details>) -> Bool {
  draft.species.text().is_empty() and draft.birds.text().is_empty()
}

// Whether it's an empty report that's waiting for "Continue here" on this screen.
pub fn is_empty_and_waiting(kept: drafts.Summary) -> Bool {
  kept.has_form
    and kept.can_continue
    and kept.status is :restored
    and kept.unshown.all(field => field.label == time_label or field.label == post_label)
}

pub fn time_in(kept: drafts.Summary) -> Text? {
  kept.unshown.first_where(field => field.label == time_label)?.text
}
