// The heart that puts a study on the shortlist, or takes it off.
import icons { Icon }
import ../../src/shortlist

// The heart changes at once, and goes back if that can't be saved.
pub view ShortlistButton(
  study_id: Text,
  title: Str,
  is_saved: Bool,
  has_words: Bool = false,
  ...button,
) {
  live is_listed = Server.shortlist.set.pending_for(study_id)?.is_listed else is_saved

  <button
    class="heart"
    class.icon={not has_words}
    aria-label="Shortlist {title}"
    aria-pressed={@is_listed}
    on.click={Server.shortlist.set(study_id, not @is_listed)}
    ...
  >
    <Icon name={icons.heart}/>
    if has_words {
      if @is_listed { "Shortlisted" } else { "Shortlist" }
    }
  </button>
}
