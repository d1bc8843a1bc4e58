// These tests run the real main on a simulated machine.
import system { FakeDisk }
import server/scenarios {
  CommandResult, main_host, read_file, read_file_bytes, run_command, write_file,
}
import ./main { all_files, trio, with_tool }

test "it saves the page, but never over the categories" with scenarios {
  with_tool(() => {
    expect run_command("trio --seed 1 --page page.svg") == run_command("trio --seed 1")
    expect (read_file("page.svg") else "").contains("Ann finished somewhere ahead of Bob.")

    message = "race: --page would overwrite the categories\n"
    expect run_command("trio --page ./trio") == CommandResult { exit_code: 2, stderr: message }
    expect read_file("trio") == trio
    expect run_command("trio --page missing/page.svg").exit_code == 3
  })
}

test "it saves the key, but never where readers would get it" with scenarios {
  with_tool(() => {
    expect run_command("trio --seed 1 --key key.svg").exit_code == 0
    expect (read_file("key.svg") else "").contains("Clue 2 says that Cara")
    message = "race: --key would overwrite the categories\n"
    expect run_command("trio --seed 1 --key {each("trio", "./trio")}")
      == CommandResult { exit_code: 2, stderr: message }

    refusal = CommandResult { exit_code: 2, stderr: "race: --page and --key name the same file\n" }
    expect run_command("trio --page new.svg --key ./new.svg") == refusal
    expect read_file("new.svg") is none
    expect run_command("trio --page key.svg --key key.svg") == refusal
  })
}

// Each kind of place that an editor might name. `file` is where a save would end up.
table Target | path: Str     | file: Str? {
  fresh      | "new.svg"     | "new.svg"
  respelled  | "./new.svg"   | "new.svg"
  dangling   | "to-new"      | "new.svg"
  elsewhere  | "out/new.svg" | "out/new.svg"
  earlier    | "old.svg"     | "old.svg"
  linked     | "to-old"      | "old.svg"
  binary     | "photo"       | "photo"
  folder     | "out"         | none
  no_folder  | "nodir/x.svg" | none
  in_a_file  | "photo/x.svg" | none
  read_only  | "locked.svg"  | none
}

// Makes those places, and returns the page and the key of puzzle 2.
fn prepare_targets() -> (List<u8>, List<u8>) {
  expect run_command("trio --seed 2 --page p2 --key k2").exit_code == 0
  for name in ["old.svg", "locked.svg", "out/other"] { write_file(name, "last month's") }
  write_file("photo", [0xff, 0, 0xfe])
  main_host().run_function(() => {
    file_details.make_symlink("new.svg", "to-new")
    file_details.make_symlink("old.svg", "to-old")
    file_details.chmod("locked.svg", 0o444)
    (io.read("p2"), io.read("k2"))
  })
}

// Checks that a run saves both files and changes nothing else, or else fails and changes nothing.
// Returns its exit code.
fn save_both_or_neither(page: Target, key: Target, break_disk: fn(edit FakeDisk)) -> Int {
  (page_svg, key_svg) = prepare_targets()
  var wanted = all_files()
  main_host().edit_disk(disk => break_disk(edit disk))
  ran = run_command("trio --seed 2 --page {page.path} --key {key.path}")
  main_host().edit_disk(disk => {
    disk.failing_calls = []
    disk.syncs_before_failure = none
  })

  if ran.exit_code == 0 {
    wanted[page.file else panic("the page can't go there")] = page_svg
    wanted[key.file else panic("the key can't go there")] = key_svg
  } else {
    expect ran.stdout == "" and not ran.stderr.contains("may not be as it was")
  }

  expect all_files() == wanted
  ran.exit_code
}

test "both files are saved or neither, wherever they're sent" with scenarios {
  (page, key) = (each(Target.all), each(Target.all))
  is_one_file = page.file is not none and page.file == key.file
  is_refused = is_one_file or (page == key and page is :folder | :read_only)
  can_save = page.file is not none and key.file is not none
  with_tool(() => {
    expect save_both_or_neither(page, key, _ => {})
      == if is_refused { 2 } else if can_save { 0 } else { 3 }
  })
}

test "the page isn't replaced if the key can't be saved" with scenarios {
  with_tool(() => {
    expect run_command("trio --seed 1 --page p.svg --key k.svg").exit_code == 0
    page = read_file("p.svg")
    message = "race: \"nodir/k.svg\": no such file or folder\n"
    expect run_command("trio --seed 2 --page p.svg --key nodir/k.svg")
      == CommandResult { exit_code: 3, stderr: message }
    expect read_file("p.svg") == page
  })
}

test "both files are saved or neither, whichever call to the disk fails" with scenarios {
  (page, key) = each((Target.earlier, Target.dangling), (Target.dangling, Target.binary))
  last = 150
  working_calls = each(0..=last)
  with_tool(() => {
    exit_code = save_both_or_neither(page, key, disk => { disk.failing_calls = [working_calls] })
    if working_calls == last { expect exit_code == 0 }
  })
}

test "both files are saved or neither, if the disk fills up or stops syncing" with scenarios {
  (page, key) = each((Target.earlier, Target.dangling), (Target.dangling, Target.binary))
  (is_full, room) = (each(true, false), each(0..=8))
  with_tool(() => {
    exit_code = save_both_or_neither(page, key, disk => {
      if is_full { disk.free_bytes = room * 4000 } else { disk.syncs_before_failure = room }
    })

    if room == 0 { expect exit_code == 3 }
    if room == 8 { expect exit_code == 0 }
  })
}

test "two spellings of a new file are refused on a disk that ignores case" with scenarios {
  with_tool(() => {
    main_host().edit_disk(disk => { disk.ignores_case = true })
    before = all_files()
    expect run_command("trio --page new.svg --key NEW.svg").exit_code == 2
    expect all_files() == before
  })
}

test "both files stay saved if only the printing fails" with scenarios {
  with_tool(() => {
    (page_svg, key_svg) = prepare_targets()
    running = scenarios.start_command("trio --seed 2 --page old.svg --key new.svg")
    running.close_output()
    expect running.wait_for_exit(1m) == 3
    expect all_files().get("old.svg") == page_svg and all_files().get("new.svg") == key_svg
  })
}

test "a run that can't put a file back says so" with scenarios {
  with_tool(() => {
    write_file("key.svg", "last month's")
    var warnings = 0
    for working_changes in 0..20 {
      main_host().edit_disk(disk => {
        disk.failing_changes = [working_changes] + List.filled(20, 0)
      })

      ran = run_command("trio --seed 2 --page page.svg --key key.svg")
      main_host().edit_disk(disk => { disk.failing_changes = [] })
      if ran.exit_code != 0 and read_file("key.svg") != "last month's" {
        expect ran.exit_code == 3
        expect ran.stderr.contains("race: a file may not be as it was: \"key.svg\": ")
        warnings += 1
      }

      write_file("key.svg", "last month's")
    }

    expect warnings > 0
  })
}

test "either file can go to a device" with scenarios {
  with_tool(() => {
    (page_svg, key_svg) = prepare_targets()
    write_file("/dev/printer", "")
    expect run_command("trio --seed 2 --page /dev/printer --key new.svg").exit_code == 0
    expect run_command("trio --seed 2 --page old.svg --key /dev/null").exit_code == 0
    expect read_file("/dev/printer")?.bytes == page_svg
    expect all_files().get("old.svg") == page_svg and all_files().get("new.svg") == key_svg
  })
}

test "a run that fails doesn't undo one that's saving beside it" with scenarios {
  with_tool(() => {
    (page_svg, key_svg) = prepare_targets()
    simulate(only: [], () => {
      bad = scenarios.start_command("trio --seed {each(2, 3)} --page old.svg --key nodir/k.svg")
      good = scenarios.start_command("trio --seed 2 --page old.svg --key new.svg")
      expect bad.wait_for_exit(1m) == 3 and good.wait_for_exit(1m) == 0
    })

    expect all_files().get("old.svg") == page_svg and all_files().get("new.svg") == key_svg
  })
}

test "a file that may not be read is left alone or replaced, like any other" with scenarios {
  with_tool(() => {
    (page_svg, _) = prepare_targets()
    main_host().run_function(() => file_details.chmod("old.svg", 0))
    expect run_command("trio --page old.svg")
      == CommandResult { exit_code: 3, stderr: "race: \"old.svg\": access is denied\n" }

    main_host().run_function(() => file_details.chmod("old.svg", 0o200))
    expect run_command("trio --seed 2 --page old.svg --key nodir/k.svg").stderr.lines().size == 1
    expect read_file("old.svg") == "last month's"
    expect run_command("trio --seed 2 --page old.svg --key new.svg").exit_code == 0
    expect read_file_bytes("old.svg") == page_svg
  })
}
