// Checks how the real main reads its options, on a simulated machine.
import server/scenarios { CommandResult, read_file, run_command, write_file }
import ./runs { expect_nothing_saved, with_export }
import ./samples { export_tagged, small_export }

test "nothing is saved if an option is wrong" with scenarios {
  with_export(small_export, () => {
    for wrong in ["", "in --depth 0", "in --min-links 0", "in --threshold 101"] {
      expect run_command("{wrong} -o out -r lost").exit_code == 2
    }

    expect_nothing_saved()
  })
}

test "a second hints file is refused, and doesn't leave the first to be overwritten"
    with scenarios {
  with_export(export_tagged(["web,js"]), "top: js\n", () => {
    write_file("more.txt", "weak: web\n")
    for out in ["out", "hints.txt"] {
      run = run_command("in -o {out} -r lost --hints hints.txt --hints more.txt")
      expect run.exit_code == 2 and run.stderr.contains("--hints")
    }

    expect read_file("hints.txt") == "top: js\n"
    expect_nothing_saved()
  })
}

test "--hints can't be repeated, however it's written and wherever it is" with scenarios {
  first = each("--hints hints.txt", "--hints=hints.txt")
  second = each("--hints hints.txt", "--hints=./hints.txt", "--hints gone --hints=gone")
  with_export(export_tagged(["web,js"]), "top: js\n", () => {
    for line in ["{first} in {second}", "in {second} {first}"] {
      run = run_command("{line} -o out -r lost")
      expect run.exit_code == 2 and run.stderr.contains("--hints")
    }

    expect_nothing_saved()
  })
}

test "another option can be repeated, and its last value counts" with scenarios {
  with_export(export_tagged(["web,js"]), "top: js\n", () => {
    command = "in -o out -r lost --hints hints.txt"
    run = run_command("--min-links 9 -o first.html {command} --min-links 1 --ignore=--hints")
    expect run.exit_code == 0 and run.stderr.contains("js (1)\n")
    expect read_file("first.html") is none
  })
}

test "the help doesn't say that --hints can be repeated" with scenarios {
  with_export(export_tagged([]), "", () => {
    help = run_command("--help").stdout
    expect help.contains("weak lines in this file\n") and help.contains("(can be repeated)")
  })
}

test "the help lists --strip-tracking" with scenarios {
  with_export("", () => {
    expect run_command("--help").stdout.contains("  --strip-tracking  ")
  })
}

test "the help describes every option" with scenarios {
  help = """
    usage: tagfolders [options] EXPORT...
    Turns tagged bookmarks into a folder tree that a browser can import.
      EXPORT               bookmark HTML files, or Pinboard's JSON
      -o, --out FILE       where to save the bookmark file (required)
      -r, --report FILE    where to save the tags that the folders don't express, as CSV (required)
      --depth N            how many levels of folders there may be (at least 1) (3 by default)
      --min-links N        fold a folder with fewer links than this into its parent (at least 1) (3 by default)
      --threshold PERCENT  nest a tag if this percentage of its links have a broader one (1 to 100) (80 by default)
      --ignore TAG         make no folder for this tag, such as toread (can be repeated)
      --hints FILE         correct the tree by the same, nest, top and weak lines in this file
      --strip-tracking     take utm_*, fbclid, gclid and msclkid off http and https addresses
      -h, --help

    """
  with_export("", () => {
    expect run_command("--help") == CommandResult { stdout: help }
  })
}
