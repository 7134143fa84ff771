// Reads back what the program printed, on the screen or in the paper.

// Makes one space of each run of them, and trims each line.
pub fn squeezed(text: Str) -> Text {
  text.lines().map(line => line.words().list().join(" ")).join("\n")
}
