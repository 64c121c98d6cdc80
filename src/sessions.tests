// These tests run the program as processes that share a simulated disk.
import extra/tui
import server/scenarios {
  HostProcess, becomes_true, power_loss, read_file, set_disk_fault, start_command, wait, write_file,
}
import ./helpers { sample_csv }
import ./main
import ./screen_helpers { ctrl_q, enter }

fn shows(picker: HostProcess, text: Str) -> Bool {
  becomes_true(2s, () => {
    var pane = tui.Pane.new(80, 24, 0)
    _ = pane.push(picker.terminal_output().bytes)
    pane.frame(0).text().contains(text)
  })
}

fn start_picker() -> HostProcess { start_command("river.csv choices.json", has_terminal: true) }

test "of two pickers that save at once, one wins and the other says that it didn't save"
    with scenarios {
  scenarios.run(main.main, autostart: false, () => {
    write_file("river.csv", sample_csv)
    (first, second) = (start_picker(), start_picker())
    expect shows(first, "0 of 5") and shows(second, "0 of 5")
    simulate(only: [], () => {
      first.type_text("ford{enter}{ctrl_q}")
      second.type_text("muller{enter}{ctrl_q}")
      _ = (first.wait_for_exit(1m), second.wait_for_exit(1m))
    })

    saved = read_file("choices.json") else panic("neither saved")
    expect saved.contains("Ford") != saved.contains("Müller")
    (winner, loser) = if saved.contains("Ford") { (first, second) } else { (second, first) }
    expect winner.exit_code() == 0 and loser.exit_code() == 1
    expect shows(loser, "can't save the choices")
  })
}

test "a power cut at any moment leaves the earlier choices or the later ones" with scenarios {
  scenarios.run(main.main, autostart: false, () => {
    write_file("river.csv", sample_csv)
    picker = start_picker()
    expect shows(picker, "0 of 5")
    picker.type_text(enter)
    wait(1s)
    simulate(() => {
      picker.type_text("ford{enter}")
      wait(1s)
    })

    power_loss()
    next = start_picker()
    expect shows(next, "1 of 5") or shows(next, "2 of 5")
    expect read_file("river.csv") == sample_csv
  })
}

test "the warning of a failed save goes once a save has worked" with scenarios {
  scenarios.run(main.main, autostart: false, () => {
    write_file("river.csv", sample_csv)
    picker = start_picker()
    expect shows(picker, "0 of 5")
    set_disk_fault(:full)
    picker.type_text(enter)
    expect shows(picker, "Not saved")
    set_disk_fault(:ok)
    wait(1s)
    expect shows(picker, "1 of 5") and not shows(picker, "Not saved")
  })
}

test "the warning of a failed save goes if the change is taken back" with scenarios {
  scenarios.run(main.main, autostart: false, () => {
    write_file("river.csv", sample_csv)
    picker = start_picker()
    expect shows(picker, "0 of 5")
    write_file("choices.json", "another program's")
    picker.type_text(enter)
    expect shows(picker, "Not saved")
    picker.type_text(enter)
    expect shows(picker, "0 of 5") and not shows(picker, "Not saved")
  })
}
