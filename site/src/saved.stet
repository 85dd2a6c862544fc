// The maps as the browser keeps them, which all of its tabs share.
import storage
import ./history
import ./rules/library { Library }
import ./rules/loading/salvage { read_library }
import ./rules/skill_map { SkillMap }
import ./samples/coding { coding }
import ./samples/cooking { cooking }
import ./samples/sewing { sewing }

fn samples() -> List<SkillMap> { [cooking(), coding(), sewing()] }

fn read_saved(text: Str) -> Library? { read_library(text, samples()) }

// Its maps are changed by commands.stet and by Undo. After another tab has saved, undoing would
// erase that tab's work.
pub live slot = storage.slot(
  "library",
  Library(samples()),
  from_text: read_saved,
  on.outside_change: history.forget(),
)
