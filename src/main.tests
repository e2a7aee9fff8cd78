// These tests run the real main on a simulated machine.
import server/scenarios { CommandResult, run_command, write_file }

fn with_listings(old_text: Str, new_text: Str, scene: fn()) {
  scenarios.run(main, autostart: false, () => {
    write_file("old.api", old_text)
    write_file("new.api", new_text)
    scene()
  })
}

fn refused(message: Str) -> CommandResult {
  CommandResult { exit_code: 2, stderr: "will-callers-break: {message}\n" }
}

test "a listing that can't be read is refused" with scenarios {
  with_listings("fn f()", "fn f()\nfn g(a Int)", () => {
    expect run_command("old.api new.api") == refused("new.api:2:8: expected `:`")
    expect run_command("gone.api old.api") == refused("gone.api: no such file or folder")
    expect run_command("old.api").exit_code == 2
  })
}
