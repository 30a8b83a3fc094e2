// The tests in scenes/ run the real main on a simulated machine, against a fake server of tables.
// Each file there has one subject, and what several share is in scenes/helpers/. They all start
// main through this file, since no other can name it.
import server/scenarios { CommandResult, Peers, peer_address, run_command }
import ./scenes/helpers/commands { intake_command }
import ./scenes/helpers/fake_tables { FakeTables }

with Peers = FakeTables {}

pub fn with_tool(scene: fn()) {
  _ = peer_address("tables")  // This creates the server.
  scenarios.run(main, autostart: false, scene)
}

test "a wrong command line is refused" with scenarios {
  with_tool(() => {
    expect run_command("intake --state s --tables here") == CommandResult {
      exit_code: 2,
      stderr: "crashes: --tables must be an http or https address\n",
    }

    expect run_command(intake_command("--waiting-kib -1")).exit_code == 2
  })
}
