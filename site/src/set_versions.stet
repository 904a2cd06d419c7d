// The saved versions of a set that each unsaved draft has been shown with. They're kept on the
// device beside the draft, for set_recovery.stet to go back to.
import drafts
import storage
import ../../share/messages { SetContent }

// By the draft's id, oldest first.
live kept = storage.slot("set_versions", Map<Text, List<SetContent>>(), area: :unsent)

pub fn of(draft_ids: [Text]) -> List<SetContent> {
  draft_ids.flat_map(id => copy (@kept.value.get(id) else []))
}

// Adds `shown` to these drafts' versions, if the form has changes to it. This also forgets the
// versions of any draft that has been saved or canceled.
pub fn keep(draft_ids: [Text], shown: SetContent, has_changes: Bool) {
  var versions = copy @kept.value
  versions.retain((id, _) => drafts.all.any(it => it.id == id))
  for id in draft_ids {
    edit known = versions.get_or_insert(id, [])
    if has_changes and known.last() != shown { known.push(shown) }
  }

  if versions != @kept.value { @kept.set(versions) }
}
