// The lines that a test types to set up a desk.

pub fn filing(slug: Str, subjects: Str, due: Str, embargo: Str = "none") -> Text {
  "file {slug}\nAP\n{subjects}\n{due}\n{embargo}\n"
}

// Files a story about the news, and gives it to the editor.
pub fn giving(slug: Str, editor: Str, subjects: Str = "news", embargo: Str = "none") -> Text {
  filing(slug, subjects, "23:30", embargo) + "assign {slug}\n{editor}\n"
}

// Gives a filed story to Bo, who makes it ready for release.
pub fn readying(slug: Str) -> Text {
  "assign {slug}\nbo\nedited {slug}\nheadline {slug}\nBig news\n"
}

// Two editors and two stories. The budget is under embargo, and Ann is barred from it.
pub fn evening() -> Text {
  "join ann\njoin bo\nconflict ann\nschool board\n"
    + filing("budget", "taxes, School-Board", "23:30", embargo: "00:01")
    + filing("storm", "weather", "21:00")
}
