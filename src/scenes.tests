// What the tests share that run the real main on a simulated machine.
import server/scenarios { CommandResult, write_file }
import ./main

// The table in examples/inkjet.profile.
pub const example_trades = "trade 0 0\ntrade 60 0\ntrade 160 60\ntrade 255 150\n"
pub const steep_trades = "trade 0 0\ntrade 99 0\ntrade 100 100\ntrade 255 255\n"

pub const printer = "paper plain 200%\npaper matte 612\ntrade 0 0\ntrade 255 255\n"
const thin = "paper thin 300\npaper matte 240%\n" + example_trades
pub const swatches = "# text\n0,0,0,255\n\n255, 230, 200, 27  # brown\r\n128,128,128,255"

pub const black_ramp = "--ramp 0,0,0,0:0,0,0,255"
pub const limit_job = "limit thin --paper thin --pages job.pam"
pub const changes_job = "changes thin --paper thin --pages job.pam"

// These are written out, and not taken from the code that prints them.
pub const heading = "color\told\tnew\tdifference\n"
pub const pages_heading = "color\told\tnew\tdifference\tpixels\tfirst\n"
pub const no_colors = "there are no colors in it (`#` starts a comment)"
pub const lone_cr = "this comment runs on past a lone CR, but a line has to end with LF or CR LF"

// The machine starts with two profiles and a list of colors. A test that needs another profile
// gives it a name of its own.
pub fn with_tool(scene: fn()) {
  scenarios.run(
    main.main,
    autostart: false,
    files: [("printer", printer), ("thin", thin), ("swatches", swatches)],
    scene,
  )
}

pub fn with_job(job: [u8], scene: fn()) {
  with_tool(() => {
    write_file("job.pam", job)
    scene()
  })
}

pub fn refused(exit_code: u8, message: Str) -> CommandResult {
  CommandResult { exit_code, stderr: "inklimit: {message}\n" }
}

// Returns the lines with single spaces.
pub fn plain_lines(printed: Str) -> List<Text> {
  printed.lines().map(line => line.words().list().join(" "))
}

pub table LineEnding | text: Str {
  lf                 | "\n"
  cr_lf              | "\r\n"
  doubled_cr         | "\r\r\n"
  cr                 | "\r"
}

// How one line is written, apart from what it says.
pub data Layout { has_comment: Bool, ending: LineEnding }

pub fn Layout.line(self, content: Str) -> Text {
  if @has_comment { "{content}# a note{@ending.text}" } else { "{content}{@ending.text}" }
}

// Only a lone CR is a reason to refuse a file, and a file that's accepted has to count in full.
pub fn expect_whole_or_refused(result: CommandResult, layouts: [Layout], whole: Str) {
  is_refused = result.exit_code == 1 and layouts.any(layout => layout.ending is :cr)
  if not is_refused { expect result == CommandResult { stdout: whole } }
}
