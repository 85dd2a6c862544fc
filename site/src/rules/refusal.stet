// Says why SkillMap.from_file refused a file. It has no say in which files are refused.

pub fn explain_refusal(_text: Str) -> Text { "That file isn't a map that this page can read." }
