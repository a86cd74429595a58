// These tests run the real main on a simulated machine.
import extra/tui
import server/scenarios { HostProcess, becomes_true, read_file, run_command, start_command }

const workbook = "work/workbook.json"
const cream = `{"recipes":[{"name":"Cream","lines":[{"name":"Water","percent":99.5}]}]}`

fn with_workbook(contents: Str, scene: fn()) {
  scenarios.run(main, autostart: false, files: [(workbook, contents)], scene)
}

fn screen(form: HostProcess) -> Text {
  var pane = tui.Pane.new(80, 24, 0)
  _ = pane.push(form.terminal_output().bytes)
  pane.frame(0).text()
}

// Types the keys, and waits for the screen to show the text.
fn press(form: HostProcess, keys: Str, expected: Str) {
  form.type_text(keys)
  expect becomes_true(5s, () => screen(form).contains(expected))
}

test "it shows the saved recipes until q is pressed" with scenarios {
  with_workbook(cream, () => {
    form = start_command("work", has_terminal: true)
    press(form, "", "99.5%")
    form.type_text("q")
    expect form.wait_for_exit(5s) == 0
  })
}

test "Ctrl-C isn't a success" with scenarios {
  with_workbook(cream, () => {
    form = start_command("work", has_terminal: true)
    press(form, "", "Cream")
    form.type_text("\x03")
    expect form.wait_for_exit(5s) == 130
  })
}

test "a workbook that can't be read is left alone" with scenarios {
  damaged = each(
    "shopping list",
    "",
    cream[..cream.size - 1],
    `{"colors":[]}`,
    `{"recipes":[{"name":" "}]}`,
    `{"recipes":[{"name":"Cream"}],"recipes":[]}`,
    `{"recipes":[{"name":"Cream","lines":[{"name":"Water","percent":99.9999999999}]}]}`,
    `{"blends":[{"name":"Guard","lines":[{"name":"Water","share":"5-1"}]}]}`,
    `{"ingredients":[{"name":"Water"},{"name":"Aqua","other_names":["water"]}]}`,
    `{"markets":[{"name":"EU","rules":[{"name":"Water","limt":"1"}]}]}`,
    `{"markets":[{"name":"EU","rules":[{"name":"Water","limit":"0,5"}]}]}`,
    `{"markets":[{"name":"EU","rules":[{"name":"Water","only_for":"rinse"}]}]}`,
    `{"markets":[{"name":"EU","rules":[{"name":"Water","list_above":0}]}]}`,
    `{"markets":[{"name":"EU","rules":[{"name":"Water","list_above":1.5}]}]}`,
    `{"groups":[{"name":"Parabens","members":[{"name":"Nipagin","counts_as":0}]}]}`,
  )
  with_workbook(damaged, () => {
    ended = run_command("work")
    expect ended.exit_code == 1 and ended.stderr.contains("can't read the workbook")
    expect read_file(workbook) == damaged
  })
}

test "it says so if there's no terminal" with scenarios {
  with_workbook(cream, () => {
    ended = run_command("work")
    expect ended.exit_code == 1 and ended.stderr.contains("can't use the terminal")
  })
}

test "what was accepted is still there after the form is killed" with scenarios {
  with_workbook(cream, () => {
    first = start_command("new/folder", has_terminal: true)
    press(first, "a수분 크림\r\r", "Total 0%")
    first.signal(:kill)
    _ = first.wait_for_exit(5s)
    press(start_command("new/folder", has_terminal: true), "", "수분 크림")
  })
}

test "a second form can't open the workbook while the first is working on it" with scenarios {
  with_workbook(cream, () => {
    first = start_command("work", has_terminal: true)
    press(first, "", "Cream")
    second = start_command("work", has_terminal: true)
    second.type_text("dy")
    press(first, "aLotion\r\r", "Total 0%")
    expect second.wait_for_exit(5s) == 1
    expect run_command("work").stderr.contains("open in another window")
    expect read_file(workbook) is some(saved)
      and saved.contains("Cream")
      and saved.contains("Lotion")
  })
}

test "SIGTERM puts the terminal back, and frees the workbook" with scenarios {
  with_workbook(cream, () => {
    first = start_command("work", has_terminal: true)
    press(first, "", "Cream")
    first.signal(:term)
    expect first.wait_for_exit(10s) == 143 and first.terminal_output().contains("\x1b[?1049l")
    press(start_command("work", has_terminal: true), "", "Cream")
  })
}

test "it needs a folder" with scenarios {
  with_workbook(cream, () => {
    expect run_command("").exit_code == 2
    ended = run_command(workbook)
    expect ended.exit_code == 1 and ended.stderr.contains("can't open the folder")
  })
}
