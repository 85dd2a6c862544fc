import ../rules/skill_map { SkillMap }
import ./sample { sample, skill }

pub fn sewing() -> SkillMap {
  skills = [
    skill("hand", "Hand stitches", 3, "", "Running stitch and backstitch."),
    skill("machine", "Using a machine", 3, "", "Thread it, and set the tension."),
    skill("measure", "Measuring", 1, "", "Take your own measurements."),
    skill("seams", "Straight seams", 4, "machine", "A cushion cover, pressed flat."),
    skill("serger", "Using a serger", 6, "machine", "Thread all four cones from scratch."),
    skill("pattern", "Reading a pattern", 3, "measure", "Follow grain lines and notches."),
    skill("draft", "Drafting a block", 16, "measure", "A bodice drawn to your own shape."),
    skill("holes", "Buttonholes", 3, "machine|hand", "Six in a row, all alike."),
    skill("zips", "Zippers", 4, "seams", "One lapped, and one invisible."),
    skill("french", "French seams", 2, "seams", "No raw edge in sight."),
    skill("toile", "Fitting a toile", 8, "seams pattern|draft", "Pin out every wrinkle in calico."),
    skill("pad", "Pad stitching", 10, "hand", "Shape a lapel so that it rolls."),
    skill("collar", "Collars and cuffs", 6, "toile", "Two points that match."),
    skill("sleeves", "Set-in sleeves", 5, "toile", "Ease a cap in with no puckers."),
    skill("finish", "Clean insides", 3, "french|serger", "Good enough to wear inside out."),
    skill("lining", "Linings", 6, "toile", "Bag out a waistcoat."),
    skill(
      "shirt",
      "Dress shirt",
      14,
      "holes collar sleeves finish",
      "One that fits better than a bought one.",
    ),
    skill(
      "coat",
      "Tailored wool coat",
      40,
      "pad holes sleeves lining",
      "A coat for the next twenty winters.",
    ),
    skill("dress", "Summer dress", 10, "zips finish lining", "Finished before the summer is."),
  ]

  sample("Sewing", skills, known: ["machine", "measure"], goals: ["shirt", "coat"])
}
