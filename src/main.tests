// These tests run the real main on a simulated machine. Time is simulated, so waiting takes none.
import tasks
import extra/tui
import server/scenarios {
  HostProcess, becomes_true, main_host, read_file, remove_file, run_command, start_command,
  write_file,
}
import ./helpers { cart, expect_same, sample_file, send_part }
import ./interface/typist { down, escape }
import ./workshop { Workshop }

fn screen(program: HostProcess) -> Text {
  var pane = tui.Pane.new(80, 24, 0)
  _ = pane.push(program.terminal_output().bytes)
  pane.frame(0).text()
}

// Types the keys, and waits for the screen to show the text.
fn press(program: HostProcess, keys: Str, expected: Str) {
  program.type_text(keys)
  expect becomes_true(5s, () => screen(program).contains(expected))
}

fn write_cart() {
  write_file("cart.json", record.encode(cart(["a1", "a2", "a3"])))
}

fn start() -> HostProcess {
  program = start_command("cart.json", has_terminal: true)
  press(program, "", "Spares")
  program
}

fn saved_cart() -> Workshop {
  record.decode(read_file("cart.json") else panic("the file is gone"))
}

fn saved_tags() -> List<Text> { saved_cart().machines.keys() }

test "a change is saved however the program is ended" with scenarios {
  scenarios.run(main, autostart: false, () => {
    write_cart()
    program = start()
    press(program, "x", "Removed")
    match each("q", "Ctrl-C", "SIGTERM") {
      "q" => {
        program.type_text("q")
        expect program.wait_for_exit(5s) == 0
      }
      "Ctrl-C" => {
        program.type_text("\x03")
        expect program.wait_for_exit(5s) == 130
      }
      else => {
        program.signal(:term)
        expect program.wait_for_exit(5s) == 143
      }
    }

    // This leaves the alternate screen.
    expect program.terminal_output().contains("\x1b[?1049l")
    expect saved_tags() == ["a2", "a3"]
  })
}

test "a change is saved within a second, without quitting" with scenarios {
  scenarios.run(main, autostart: false, () => {
    write_cart()
    program = start()
    press(program, "x", "Removed")
    _ = tasks.sleep(1s)
    program.signal(:kill)
    expect saved_tags() == ["a2", "a3"]
  })
}

test "when two people change the file at once, one is told and can get their version back"
    with scenarios {
  scenarios.run(main, autostart: false, () => {
    write_cart()
    programs = [start(), start()]
    versions: List<List<Text>> = [["a2", "a3"], ["a1", "a3"]]
    programs[0].type_text("x")
    programs[1].type_text("{down}x")
    _ = tasks.sleep(3s)

    loser = if saved_tags() == versions[0] { 1 } else { 0 }
    expect saved_tags() == versions[1 - loser]
    expect screen(programs[loser]).contains("Someone else changed the file")
    programs[loser].type_text(escape)
    _ = tasks.sleep(1s)
    programs[loser].type_text("uq")
    expect programs[loser].wait_for_exit(5s) == 0 and saved_tags() == versions[loser]
    programs[1 - loser].signal(:kill)
  })
}

test "a change that meets someone else's on the way out is printed, and theirs is kept"
    with scenarios {
  scenarios.run(main, autostart: false, () => {
    write_cart()
    program = start()
    theirs = each(record.encode(cart(["b1"])), "half an edit")
    write_file("cart.json", theirs)
    program.type_text("xq")
    expect program.wait_for_exit(5s) == 1 and read_file("cart.json") == theirs
    expect program.terminal_output().contains(`"tag": "a2"`)
  })
}

test "an Esc that was meant for a checklist doesn't hide that a change gave way" with scenarios {
  scenarios.run(main, autostart: false, () => {
    write_cart()
    program = start()
    press(program, "2{down}f", "Which models share")
    write_file("cart.json", record.encode(cart(["b1"])))
    press(program, "\r", "Someone else changed the file")
    program.type_text(escape)
    _ = tasks.sleep(1s)
    expect screen(program).contains("u brings back yours")
    program.type_text("q")
    expect program.wait_for_exit(5s) == 1 and saved_tags() == ["b1"]
    expect program.terminal_output().contains(`"tag": "a2"`)
  })
}

test "carrying on with someone else's version ends the warning" with scenarios {
  scenarios.run(main, autostart: false, () => {
    write_cart()
    program = start()
    write_file("cart.json", record.encode(cart(["b1", "b2"])))
    press(program, "x", "Someone else changed the file")
    for keys in [escape, "x"] {
      program.type_text(keys)
      _ = tasks.sleep(1s)
    }

    expect not screen(program).contains("Not saved")
    program.type_text("q")
    expect program.wait_for_exit(5s) == 0 and saved_tags() == ["b2"]
  })
}

test "work that gave way while nobody was looking is printed at the end" with scenarios {
  scenarios.run(main, autostart: false, () => {
    write_cart()
    program = start()
    write_file("cart.json", "half an edit")
    press(program, "x", "Not saved")
    write_file("cart.json", record.encode(cart(["b1"])))
    press(program, "", "Someone else changed the file")
    program.type_text("\x03")
    expect program.wait_for_exit(5s) == 1 and saved_tags() == ["b1"]
    expect program.terminal_output().contains(`"tag": "a2"`)
  })
}

type Event = their_save | damage | escape_key | pause

fn has_my_change() -> Bool { read_file("cart.json") == record.encode(cart(["a2", "a3"])) }

// Returns whether the technician's change has been in the file.
fn undergo(program: HostProcess, events: [Event]) -> Bool {
  var was_saved = false
  for event in events {
    match event {
      :their_save => write_file("cart.json", record.encode(cart(["b1"])))
      :damage => write_file("cart.json", "half an edit")
      :escape_key => program.type_text(escape)
      :pause => {}
    }

    _ = tasks.sleep(if event is :pause { 1s } else { 100ms })
    was_saved = was_saved or has_my_change()
    if event is :pause { expect was_saved or screen(program).contains("Not saved") }
  }

  was_saved
}

test "a change is saved, or else the screen says so and it's printed, whatever happens next"
    with scenarios {
  set_time_limit(120s)
  scenarios.run(main, autostart: false, () => {
    write_cart()
    program = start()
    program.type_text("x")
    was_saved = undergo(program, [each(Event.all), each(Event.all), each(Event.all)])
    if each(true, false) { program.signal(:term) } else { program.type_text("\x03") }
    expect program.wait_for_exit(5s) != 0

    is_printed = program.terminal_output().contains(`"tag": "a2"`)
    expect is_printed == not (was_saved or has_my_change())
  })
}

type Trouble = no_trouble | full_disk | damage | their_save

// A search takes no time here. So this goes by what had been done when its answer appeared, since a
// real one could have kept the program from doing any more.
test "no search begins until every change is in the file, or the screen has said that it isn't"
    with scenarios {
  set_time_limit(120s)
  scenarios.run(main, autostart: false, () => {
    write_file("cart.json", record.encode(cart(["a1 screen", "a2 board"])))
    program = start()
    trouble = each(Trouble.all)
    match trouble {
      :no_trouble => {}
      :full_disk => main_host().edit_disk(disk => disk.free_bytes = 0)
      :damage => write_file("cart.json", "half an edit")
      :their_save => write_file("cart.json", record.encode(cart(["b1 screen", "b2 board"])))
    }

    program.type_text("bShelf\r/a1\r")
    _ = tasks.sleep(each(10ms, 200ms, 1s))
    program.type_text(each("S", "s", "SS"))
    answer = "turns it down"
    for _ in 0..200 {
      if program.terminal_output().contains(answer) { break }
      _ = tasks.sleep(5ms)
    }

    program.signal(:kill)
    (earlier, later) = program.terminal_output().cut_text(answer)
    expect (later is none) == (trouble is :their_save)
    if trouble is :no_trouble {
      expect saved_cart().bins.has("Shelf")
    } else {
      expect earlier.contains("Not saved")
    }
  })
}

test "a key calls off a search that's waiting for its warning to be drawn, and no other"
    with scenarios {
  scenarios.run(main, autostart: false, () => {
    write_file("cart.json", record.encode(cart(["a1 screen", "a2 board"])))
    program = start()
    main_host().edit_disk(disk => disk.free_bytes = 0)
    press(program, "bShelf\rS{down}", "Not saved")
    _ = tasks.sleep(1s)
    expect not program.terminal_output().contains("turns it down")

    press(program, "S\r", "Added to the plan.")
    program.signal(:kill)
  })
}

test "a search that met someone else's version is dropped, and can be asked for again"
    with scenarios {
  scenarios.run(main, autostart: false, () => {
    write_cart()
    program = start()
    write_file("cart.json", record.encode(cart(["b1 screen", "b2 board"])))
    press(program, "xS", "Someone else changed the file")
    program.type_text(escape)
    _ = tasks.sleep(1s)
    expect not program.terminal_output().contains("turns it down")

    press(program, "S", "b1: screen from b2")
    program.signal(:kill)
  })
}

test "on a full disk the screen warns, the file stays, and the cart is printed at the end"
    with scenarios {
  scenarios.run(main, autostart: false, () => {
    write_cart()
    program = start()
    main_host().edit_disk(disk => disk.free_bytes = 0)
    press(program, "x", "Not saved")
    program.type_text("q")
    expect program.wait_for_exit(5s) == 1 and saved_tags() == ["a1", "a2", "a3"]
    expect program.terminal_output().contains(`"tag": "a2"`)
  })
}

test "a file that isn't a cart is reported and left alone" with scenarios {
  scenarios.run(main, autostart: false, () => {
    write_file("cart.json", "shopping list")
    result = run_command("cart.json")
    expect result.exit_code == 1 and result.stderr.contains("can't read the cart")
    expect read_file("cart.json") == "shopping list"
  })
}

test "a file with both CB-101 and cb-101 is reported and left alone" with scenarios {
  scenarios.run(main, autostart: false, () => {
    edited = record.encode(cart(["a1", "a2"])).replace("a1", "CB-101").replace("a2", "cb-101")
    write_file("cart.json", edited)
    result = run_command("cart.json")
    expect result.exit_code == 1 and result.stderr.contains("There's already one called CB-101.")
    expect read_file("cart.json") == edited
  })
}

test "it says so if there's no terminal" with scenarios {
  scenarios.run(main, autostart: false, () => {
    result = run_command("cart.json")
    expect result.exit_code == 1 and result.stderr.contains("can't use the terminal")
  })
}

// Saves a cart with a plan, and returns its instructions.
fn write_plan() -> Text {
  var shop = cart(["a1 screen", "a2 board"])
  send_part(edit shop, "screen", "a2", "a1")
  write_file("cart.json", record.encode(shop))
  sheet.text(shop)
}

test "--print writes the instructions, with no terminal" with scenarios {
  scenarios.run(main, autostart: false, () => {
    instructions = write_plan()
    result = run_command("--print cart.json")
    expect result.exit_code == 0 and result.stdout == instructions
    expect run_command("--print other.json").exit_code == 1
  })
}

test "p writes the instructions to a file, but never over the cart" with scenarios {
  scenarios.run(main, autostart: false, () => {
    instructions = write_plan()
    (option, written) =
      each(("", "bench-sheet.txt"), ("--sheet out.txt", "out.txt"), ("--sheet cart.json", ""))
    program = start_command("{option} cart.json".trim(), has_terminal: true)
    press(program, "", "Spares")
    press(program, "3p", if written.is_empty() { "would overwrite" } else { "are in {written}" })
    program.type_text("q")
    expect program.wait_for_exit(5s) == 0 and saved_tags() == ["a1", "a2"]
    if not written.is_empty() { expect read_file(written) == instructions }
  })
}

test "p says so if the sheet's folder is missing, and doesn't make it" with scenarios {
  scenarios.run(main, autostart: false, () => {
    write_file("cart.json", sample_file)
    program = start_command("--sheet nowhere/out.txt cart.json", has_terminal: true)
    press(program, "", "Spares")
    press(program, "/CB-104\r{down.repeat(6)}mCB-102\r3p", "\nCan't write the instructions:")
    expect screen(program).contains("2 moves, 20 min")
    program.type_text("q")
    expect program.wait_for_exit(5s) == 0
    main_host().edit_disk(disk => with Fs, Disk, FileInfo, FileControl = edit disk {
      expect io.exists("cart.json") and not io.exists("nowhere")
    })
  })
}

test "p doesn't give the instructions the name of a cart that has been deleted" with scenarios {
  scenarios.run(main, autostart: false, () => {
    write_file("cart.json", record.encode(cart(["a1 battery", "a2 board", "a3 board", "a4 board"])))
    program = start_command("cart.json --sheet ./cart.json", has_terminal: true)
    press(program, "", "Spares")
    press(program, "/a2\r{down}{down}ma1\r", "2 moves")
    expect becomes_true(5s, () => (read_file("cart.json") else "").contains("move_to"))
    remove_file("cart.json")
    press(program, "3p", "would overwrite")
    program.type_text("q")
    expect program.wait_for_exit(5s) == 0 and read_file("cart.json") is none
  })
}

test "p goes by the file that's named, however it's spelled and whether or not it's there"
    with scenarios {
  scenarios.run(main, autostart: false, () => {
    instructions = write_plan()
    write_file("old/notes.txt", "")
    (sheet_path, is_cart) = each(
      ("cart.json", true),
      ("/here/cart.json", true),
      ("old/../cart.json", true),
      ("old/cart.json", false),
      ("cart.json.txt", false),
    )

    program = start_command("cart.json --sheet {sheet_path}", has_terminal: true)
    press(program, "", "Spares")
    if each(true, false) { remove_file("cart.json") }
    before = read_file("cart.json")
    press(program, "3p", if is_cart { "would overwrite" } else { "are in {sheet_path}" })
    program.type_text("q")
    expect program.wait_for_exit(5s) == 0 and read_file("cart.json") == before
    if not is_cart { expect read_file(sheet_path) == instructions }
  })
}

test "p doesn't write through a link to a cart that has been deleted" with scenarios {
  scenarios.run(main, autostart: false, () => {
    _ = write_plan()
    main_host().edit_disk(disk => with Fs, Disk, FileInfo, FileControl = edit disk {
      file_details.make_symlink("cart.json", "link")
    })

    arguments = each("cart.json --sheet link", "link --sheet cart.json")
    program = start_command(arguments, has_terminal: true)
    press(program, "", "Spares")
    remove_file("cart.json")
    press(program, "3p", "would overwrite")
    program.type_text("q")
    expect program.wait_for_exit(5s) == 0 and read_file("cart.json") is none
  })
}

test "the sample cart is ticked off down its printed sheet, with a restart on the way"
    with scenarios {
  scenarios.run(main, autostart: false, () => {
    write_file("cart.json", sample_file)
    var program = start()
    press(program, "S\r3p", "ready to print")
    paper = (read_file("bench-sheet.txt") else panic("nothing was printed")).lines()
      .filter_map(line => some("{(try line.strip_prefix("Open ")).cut(' ').0}"))
    expect paper.size == 11 and becomes_true(5s, () => not saved_cart().moving_parts().is_empty())
    var finished = saved_cart()
    finished.finish_plan()

    for at, tag in paper {
      if at == 5 {
        _ = tasks.sleep(1s)
        program.signal(:kill)
        program = start()
      }

      press(program, "3t\r", "Ticked off {tag}. ")
    }

    expect screen(program).contains("8 of 12 work")
    program.type_text("q")
    expect program.wait_for_exit(5s) == 0
    expect_same(saved_cart(), finished)
  })
}
