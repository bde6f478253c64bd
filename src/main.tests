// These tests run the real main on a simulated machine.
import server/scenarios { CommandResult, run_command, write_file }
import ./editor { Editor }
import ./samples { born, school, shop, till, wedding }

fn with_tool(scene: fn()) { scenarios.run(main, autostart: false, scene) }

fn memoir() -> Editor {
  var editor = Editor {}
  for part in [born, school, shop, wedding] { editor.append(part) }
  editor.delete(shop)
  editor.append("\n\n{till}")
  editor.go_to(5)
  editor.insert(0, "Mémoire\n")
  editor
}

test "prints each passage with its dates and surroundings" with scenarios {
  with_tool(() => {
    write_file("memoir.undo", memoir().file())
    stdout = """
      Found 2 lost passages.

      === Passage 1, lost (22 words) ===
      First seen on 4 January 2020 at 12:00.
      Deleted on 6 January 2020 at 12:00.
      It followed:    ...at Mill Lane. At five I was sent to the convent school, which I hated from the first bell.
      It came before: Tom and I were married on the wettest Saturday that anyone could remember.

      {shop.trim()}

      === Passage 2, lost (24 words) ===
      First seen on 7 January 2020 at 12:00.
      Left behind by Undo, in work that stopped on 7 January 2020 at 12:00.
      It followed:    ...from the first bell. Tom and I were married on the wettest Saturday that anyone could remember.
      It came before: (the end of the document)

      {till.trim()}

      """
    expect run_command("memoir.undo") == CommandResult { stdout }
  })
}

test "a passage has to have lost as many letters as --min-letters" with scenarios {
  with_tool(() => {
    write_file("memoir.undo", memoir().file())
    expect run_command("memoir.undo --min-letters 93").stdout.starts_with("Found 1 lost passage.")
    expect run_command("memoir.undo --min-letters 94")
      == CommandResult { stdout: "Found no lost passages.\n" }
    expect run_command("memoir.undo --min-letters 0").exit_code == 2
  })
}

test "--about keeps the passages that have all of its words" with scenarios {
  with_tool(() => {
    write_file("memoir.undo", memoir().file())
    stdout = run_command("memoir.undo --about 'SHOP father'").stdout
    expect stdout.starts_with("Found 1 lost passage about \"SHOP father\".\n")
    expect stdout.ends_with("\n{shop.trim()}\n")
    expect run_command("memoir.undo --about 'shop bell'")
      == CommandResult { stdout: "Found no lost passages about \"shop bell\".\n" }
  })
}

test "a file whose end is cut off still gives its passages, but doesn't call them lost"
    with scenarios {
  with_tool(() => {
    bytes = memoir().file()
    write_file("memoir.undo", bytes[..bytes.size - 3])
    result = run_command("memoir.undo")
    expect result.exit_code == 1
    expect result.stdout.starts_with("""
      The undo file is damaged.
      - 1 edit is damaged or missing.

      The damage hides what your document says now, so a passage may only have been moved.
      This report goes by the document as it was on 6 January 2020 at 12:00.
      To be sure, save your document as plain text, and name it after --document.

      Found 2 possibly lost passages.

      === Passage 1, possibly lost (22 words) ===
      """)
    expect result.stdout.contains(shop.trim()) and result.stdout.contains(till.trim())
  })
}

test "each kind of damage is reported, and a full copy makes the report sure again" with scenarios {
  var editor = memoir()
  editor.append("One")
  editor.garble()
  editor.append("Two")
  editor.full_copy(editor.text())
  with_tool(() => {
    var bytes = editor.file() + [0, 0]
    write_file("memoir.undo", bytes)
    expect run_command("memoir.undo").stdout.starts_with("""
      The undo file is damaged.
      - 1 edit is damaged or missing.
      - 1 edit after the damage can't be trusted.
      - 2 bytes were skipped.

      Found 2 lost passages.
      """)
    bytes[9] ^= 1
    write_file("memoir.undo", bytes)
    result = run_command("memoir.undo")
    expect result.exit_code == 1 and result.stdout.contains("- Its header is unreadable")
    expect result.stdout.contains("Found 2 possibly lost passages.")
  })
}

test "the document itself settles what a lost end of the file did" with scenarios {
  var editor = Editor {}
  for part in [born, shop, school, till] { editor.append(part) }
  editor.delete(shop)
  editor.append(shop)
  editor.lose()
  editor.delete(till)
  editor.lose()
  with_tool(() => {
    write_file("memoir.undo", editor.file())
    write_file("memoir.txt", editor.text())
    result = run_command("memoir.undo --document memoir.txt")
    expect result.exit_code == 1 and result.stdout.contains("\n\nFound 1 lost passage.\n")
    expect result.stdout.ends_with("\n\n{till.trim()}\n") and not result.stdout.contains("hides")
  })
}

test "finds a page that was removed from the document in another program" with scenarios {
  var editor = Editor {}
  editor.append(born + shop + school)
  with_tool(() => {
    write_file("memoir.undo", editor.file())
    write_file("memoir.txt", school + born)
    result = run_command("memoir.undo --document memoir.txt")
    expect result.exit_code == 0 and result.stdout.ends_with("\n\n{shop.trim()}\n")
    expect result.stdout.contains(
      "Still there when the undo file ends, on 2 January 2020 at 12:00."
    )
  })
}

test "refuses what it can't read" with scenarios {
  with_tool(() => {
    write_file("memoir.txt", "Chapter one")
    expect run_command("memoir.txt")
      == CommandResult { exit_code: 2, stderr: "lost-passages: that isn't an undo file\n" }
    expect run_command("x")
      == CommandResult { exit_code: 2, stderr: "lost-passages: \"x\": no such file or folder\n" }
    write_file("memoir.undo", memoir().file())
    expect run_command("memoir.undo --document memoir.undo") == CommandResult {
      exit_code: 2,
      stderr: "lost-passages: \"memoir.undo\": it isn't UTF-8 text\n",
    }

    expect run_command("").exit_code == 2
  })
}

test "wherever the file is cut off, that's reported, and a page that can be read is printed"
    with scenarios {
  editor = memoir()
  bytes = editor.file()
  page_deleted = 20 + editor.records[..6].flatten().size
  with_tool(() => {
    for size in 8..bytes.size {
      write_file("memoir.undo", bytes[..size])
      result = run_command("memoir.undo")
      expect result.exit_code == 1 and result.stdout.starts_with("The undo file is damaged.\n")

      // The head of the deletion's record is enough to tell what it took.
      expect result.stdout.contains("\n{shop.trim()}\n") == (size >= page_deleted - shop.size)
    }
  })
}
