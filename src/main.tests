// These tests run the real main on a simulated machine.
import server/scenarios { CommandResult, run_command, start_command, write_file }

const family: [u8] = embed "../examples/family.json"

fn with_tool(scene: fn()) {
  scenarios.run(main, autostart: false, () => {
    write_file("family.json", family)
    scene()
  })
}

test "each command prints its report" with scenarios {
  divided = divide(heirlooms.read_estate(family))
  with_tool(() => {
    expect run_command("divide family.json") == CommandResult { stdout: summary(divided) }
    expect run_command("statement family.json ben")
      == CommandResult { stdout: statement_text(statement_for(divided, 1)) }
    expect run_command("--help").stdout.contains("statement")
  })
}

test "a mistake in the inventory or the heir's name exits with 1" with scenarios {
  with_tool(() => {
    write_file("empty.json", `{"cash": 0, "items": [], "heirs": []}`)
    expect run_command("divide empty.json") == CommandResult {
      exit_code: 1,
      stderr: "heirlooms: the shares add up to 0/1, and not to the whole\n",
    }

    write_file("debts.json", `{"cash": -5, "items": [], "heirs": []}`)
    expect run_command("divide debts.json") == CommandResult {
      exit_code: 1,
      stderr: "heirlooms: \"cash\": must be from 0 to 1,000,000,000,000,000\n",
    }

    expect run_command("statement family.json Dan")
      == CommandResult { exit_code: 1, stderr: "heirlooms: no heir is named \"Dan\"\n" }
  })
}

test "a missing file or operand exits with 2" with scenarios {
  with_tool(() => {
    expect run_command("divide x")
      == CommandResult { exit_code: 2, stderr: "heirlooms: \"x\": no such file or folder\n" }
    expect run_command("statement family.json").exit_code == 2
  })
}

test "a reader that goes away ends the tool with 141" with scenarios {
  with_tool(() => {
    process = start_command("divide family.json")
    process.close_output()
    expect process.wait_for_exit(1m) == 141
  })
}
