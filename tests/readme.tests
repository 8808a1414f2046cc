// People copy README.md's examples, so each has to be code that a demo runs and tests.
const readme: [u8] = embed "../README.md"
const demo_files = embed "../demo/"

test "each example in README.md is in a demo, word for word" {
  demos = demo_files.filter(file => file.0.ends_with(".stet")).map(file => file.1.utf8_lossy())
  blocks = readme.utf8_lossy().split_text("```stet\n").map(block => copy block)
  expect blocks.size > 1
  for block in blocks[1..] {
    example = block.cut_text("```").0.replace("import local/", "import ")
    expect demos.any(demo => demo.contains(example))
  }
}
