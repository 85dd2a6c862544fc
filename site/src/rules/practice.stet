import json { Json }
import time { Date }
import ./hours { EntryHours }
import ./skill { SkillId }

// Two entries may be just alike, so each is kept under an id of its own.
pub type EntryId = Text

pub data Entry is Json { skill: SkillId, date: Date, hours: EntryHours }
