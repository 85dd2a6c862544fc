import ../rules/skill_map { SkillMap }
import ./sample { sample, skill }

pub fn coding() -> SkillMap {
  skills = [
    skill("html", "HTML and CSS", 12, "", "Copy a page that you admire."),
    skill("logic", "Loops and functions", 15, "", "Solve ten small puzzles."),
    skill("shell", "The command line", 4, "", "Get around without a mouse."),
    skill("js", "JavaScript", 20, "logic", "Write a quiz that keeps score."),
    skill("python", "Python", 14, "logic", "Rename a folder of photos."),
    skill("sql", "SQL", 10, "logic", "Answer a question with two joins."),
    skill("git", "Git", 5, "shell", "Branch, merge and mend a conflict."),
    skill("dom", "Interactive pages", 12, "html js", "A to-do list with no framework."),
    skill("canvas", "Canvas drawing", 8, "html js", "Bounce a ball round the screen."),
    skill("node", "Node server", 10, "js shell", "Serve JSON from three routes."),
    skill("flask", "Flask server", 8, "python shell", "Serve a form and read it back."),
    skill("pandas", "Data frames", 12, "python", "Clean up a messy spreadsheet."),
    skill("frames", "Game loop", 10, "canvas", "Pong, at a steady frame rate."),
    skill("sockets", "WebSockets", 8, "node|flask", "A chat room for two tabs."),
    skill("deploy", "Deploying", 6, "git node|flask", "Send a friend a link that works."),
    skill("accounts", "User accounts", 10, "sql flask|node", "Sign up, sign in and sign out."),
    skill("charts", "Charts", 6, "pandas|canvas", "One picture that makes a point."),
    skill(
      "game",
      "Multiplayer game",
      30,
      "frames sockets deploy",
      "Beat a friend in another town.",
    ),
    skill(
      "club",
      "Book club site",
      25,
      "dom accounts deploy",
      "Members vote on next month's book.",
    ),
    skill("budget", "Spending dashboard", 15, "charts sql", "See where last year's money went."),
  ]

  sample("Coding", skills, known: ["html", "logic"], goals: ["game", "club"])
}
