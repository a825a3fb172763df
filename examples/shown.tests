const readme: [u8] = embed "../README.md"

// Expects README.md to show this program, as a user would import the package, and then its output.
pub fn expect_shown(source: [u8], printed: [u8]) {
  program = source.utf8_lossy().replace("import autoregression", "import local/autoregression")
  expect readme.contains("```stet\n{program}```\n\nIt prints:\n\n```\n{printed.utf8_lossy()}```")
}
