// README.md's examples run as they're shown.
import server/scenarios { CommandResult, run_command }
import ../main { with_acceptances, with_listings }

const readme: [u8] = embed "../../README.md"
const old_example: [u8] = embed "../../examples/old.api"
const new_example: [u8] = embed "../../examples/new.api"

// Returns what's inside one of README.md's fenced blocks.
fn readme_block(index: Int) -> Text {
  readme.utf8_lossy().split_text("```text\n").list()[index + 1].cut_text("```").0
}

test "README.md's example prints what it shows" with scenarios {
  with_listings(old_example.utf8_lossy(), new_example.utf8_lossy(), () => {
    expect run_command("old.api new.api") == CommandResult { exit_code: 1, stdout: readme_block(0) }
  })
}

test "README.md's sample of the notation is a listing" with scenarios {
  with_listings(readme_block(1), readme_block(1), () => {
    expect run_command("old.api new.api") == CommandResult { stdout: "No changes.\n" }
  })
}

test "README.md's file accepts all of its example's breaks" with scenarios {
  with_acceptances(old_example.utf8_lossy(), new_example.utf8_lossy(), readme_block(2), () => {
    run = run_command("--accept accepted.txt old.api new.api")
    expect run.exit_code == 0 and not run.stdout.contains("UNUSED")
  })
}
