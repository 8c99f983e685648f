// Checks how the real main treats the files that it's given, on a simulated machine.
import server/scenarios { check_all_or_nothing, read_file, write_file }
import ./runs { expect_refusal, with_export }
import ./samples { export_tagged, small_export }

test "nothing is saved if an export is damaged or can't be read" with scenarios {
  with_export(small_export, () => {
    write_file("bad", "\n<A TAGS=x>")
    expect_refusal("in bad -o out -r lost", 1, "bad: line 2: a link has no address")
    expect_refusal("in gone -o out -r lost", 2, "gone: no such file or folder")
  })
}

test "a hints file that can't be read is refused" with scenarios {
  with_export(export_tagged(["web,js"]), "", () => {
    latin1: List<u8> = ['#', 0xe9]
    write_file("hints.txt", latin1)
    expect_refusal("in -o out -r lost --hints hints.txt", 2, "hints.txt: it isn't UTF-8 text")
    expect_refusal("in -o out -r lost --hints gone", 2, "gone: no such file or folder")
  })
}

test "an output never replaces an export or the other output" with scenarios {
  with_export(small_export, () => {
    expect_refusal("in -o ./in -r lost", 2, "--out would overwrite an export")
    expect_refusal("in -o out -r in", 2, "--report would overwrite an export")
    expect_refusal("in -o out -r ./out", 2, "--out and --report name the same file")
    expect read_file("in") == small_export
  })
}

test "an output never replaces the hints" with scenarios {
  with_export(export_tagged(["web,js"]), "top: web\n", () => {
    expect_refusal(
      "in -o ./hints.txt -r lost --hints hints.txt",
      2,
      "--out would overwrite the hints file",
    )
    expect_refusal(
      "in -o out -r hints.txt --hints hints.txt",
      2,
      "--report would overwrite the hints file",
    )
    expect read_file("hints.txt") == "top: web\n"
  })
}

test "there's no bookmark file unless the report was saved" with scenarios {
  with_export(small_export, () => {
    expect_refusal("in -o out -r gone/lost", 3, "can't save gone/lost: no such file or folder")
  })
}

test "whatever fails, each output is the old one or the new one" with scenarios {
  with_export(small_export, () => {
    write_file("out", "old bookmarks")
    write_file("lost", "old report")
    check_all_or_nothing("in -o out -r lost", ignored_files: [each("out", "lost")])
  })
}
