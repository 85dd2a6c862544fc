import ../rules/skill_map { SkillMap }
import ./sample { sample, skill }

pub fn cooking() -> SkillMap {
  skills = [
    skill("knife", "Knife skills", 4, "", "Dice three onions evenly."),
    skill("season", "Seasoning", 2, "", "Salt a soup by taste alone."),
    skill("heat", "Heat control", 3, "", "Hold a simmer for an hour."),
    skill("weigh", "Baking by weight", 1, "", "Scale a recipe by percentages."),
    skill("dashi", "Dashi", 2, "season", "Steep kombu and bonito, gently."),
    skill("stock", "Chicken stock", 5, "knife season", "A pot that sets when it's cold."),
    skill("saute", "Sautéing", 3, "knife heat", "Brown mushrooms, don't steam them."),
    skill("pressure", "Pressure cooking", 2, "heat", "Tender beans in half an hour."),
    skill("knead", "Kneading", 3, "weigh", "Pass the windowpane test."),
    skill("yeast", "Instant yeast", 1.5, "weigh", "Tell when a dough has doubled."),
    skill("starter", "Sourdough starter", 10, "weigh", "Keep one lively for two weeks."),
    skill("broth", "Ramen broth", 6, "stock|dashi", "Balance a broth with its tare."),
    skill("braise", "Braising", 6, "stock saute", "Make a tough cut spoon-tender."),
    skill("tomato", "Tomato sauce", 2, "saute", "Four ingredients, no recipe."),
    skill("pulled", "Hand-pulled noodles", 14, "knead", "Five folds without a break."),
    skill("pasta", "Rolled pasta", 6, "knead", "Sheets that you can read through."),
    skill("dough", "Bread dough", 5, "knead yeast|starter", "Mix, fold and proof a wet dough."),
    skill("chashu", "Chashu pork", 4, "pressure|braise", "Roll, tie and glaze a pork belly."),
    skill("ragu", "Ragù", 4, "braise tomato", "Give it a whole Sunday afternoon."),
    skill("noodles", "Alkaline noodles", 5, "pasta|pulled", "Springy to the last bite."),
    skill("stretch", "Stretching a base", 3, "dough", "Twelve inches, and no rolling pin."),
    skill("shape", "Shaping and scoring", 4, "dough", "A tight boule that opens an ear."),
    skill(
      "ramen",
      "Ramen from scratch",
      8,
      "broth chashu noodles",
      "Four bowls, every part your own.",
    ),
    skill("lasagne", "Lasagne for eight", 5, "ragu pasta", "Seven layers, and crisp corners."),
    skill("pizza", "Neapolitan pizza", 6, "tomato stretch", "A blistered rim and a soft middle."),
    skill("loaf", "Country loaf", 6, "shape starter", "A crust that sings as it cools."),
  ]

  sample("Cooking", skills, known: ["knife", "season", "weigh"], goals: ["ramen", "lasagne"])
}
