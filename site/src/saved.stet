// The maps as the browser keeps them, which all of its tabs share.
import storage
import ./history
import ./rules/library { Library }
import ./rules/loading/salvage { read_library }
import ./rules/skill_map { SkillMap }
import ./samples/coding { coding }
import ./samples/cooking { cooking }
import ./samples/sewing { sewing }

fn samples() -> List<SkillMap> { [cooking(), coding(), sewing()] }

fn read_saved(text: Str) -> Library? { read_library(text, samples()) }

// Change its maps through history.change_library, so that Undo can take that back. After another
// tab has saved, though, undoing would erase its work.
pub live slot = storage.slot(
  "library",
  Library(samples()),
  from_text: read_saved,
  on.outside_change: history.forget(),
)
