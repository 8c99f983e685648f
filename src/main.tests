// These tests run the real main on a simulated machine.
import shlex
import server/scenarios { CommandResult, check_all_or_nothing, read_file, run_command, write_file }
import ./runs { expect_nothing_saved, expect_refusal, saved_entries, with_export }
import ./samples { small_export }

test "an export becomes a bookmark file, a report and a summary" with scenarios {
  with_export(small_export, () => {
    expect run_command("in -o out -r lost --min-links 2") == CommandResult {
      stderr: """
        code (3)
          rust (2)
        Unsorted (1)
        Filed 4 links, after merging 1 repeat.
        The report lists 2 lost tags, on 2 links.

        """,
    }

    expect read_file("out") == """
      <!DOCTYPE NETSCAPE-Bookmark-file-1>
      <META HTTP-EQUIV="Content-Type" CONTENT="text/html; charset=UTF-8">
      <TITLE>Bookmarks</TITLE>
      <H1>Bookmarks</H1>
      <DL><p>
          <DT><H3>code</H3>
          <DL><p>
              <DT><H3>rust</H3>
              <DL><p>
                  <DT><A HREF="https://a.example" ADD_DATE="100" TAGS="code,rust">A</A>
                  <DT><A HREF="https://b.example/" ADD_DATE="200" TAGS="code,rust,later">B</A>
              </DL><p>
              <DT><A HREF="https://c.example/" TAGS="code">C</A>
          </DL><p>
          <DT><H3>Unsorted</H3>
          <DL><p>
              <DT><A HREF="https://d.example/" ADD_DATE="400" TAGS="soup">D</A>
          </DL><p>
      </DL><p>

      """
    expect read_file("lost") == """
      tag,folder,address,title
      later,code > rust,https://b.example/,B
      soup,Unsorted,https://d.example/,D

      """
  })
}

test "the options shape the tree" with scenarios {
  with_export(small_export, () => {
    expect run_command("in -o out -r lost").stderr.starts_with("code (3)\nUnsorted (1)\n")
    expect run_command("in -o out -r lost --min-links 1 --depth 1").stderr
      .starts_with("code (3)\nsoup (1)\nFiled")

    write_file("more", "<A HREF=e: TAGS=rust></A><A HREF=f: TAGS=code></A>")
    expect run_command("in more -o out -r lost --min-links 2").stderr
      .starts_with("code (2)\nrust (3)\n")
    expect run_command("in more -o out -r lost --min-links 2 --threshold 66").stderr
      .starts_with("code (4)\n  rust (2)\n")
  })
}

test "an ignored tag is still reported" with scenarios {
  with_export(small_export, () => {
    expect run_command("in -o out -r lost --min-links 2 --ignore code --ignore soup").stderr
      .starts_with("rust (2)\nUnsorted (2)\n")
    expect (read_file("lost") else "").contains("code,rust,https://b.example/,B\n")
  })
}

test "an output never replaces an export or the other output" with scenarios {
  with_export(small_export, () => {
    expect_refusal("in -o ./in -r lost", 2, "--out would overwrite an export")
    expect_refusal("in -o out -r in", 2, "--report would overwrite an export")
    expect_refusal("in -o out -r ./out", 2, "--out and --report name the same file")
    expect read_file("in") == small_export
  })
}

test "nothing is saved if an export or an option is wrong" with scenarios {
  with_export(small_export, () => {
    write_file("bad", "\n<A TAGS=x>")
    expect_refusal("in bad -o out -r lost", 1, "bad: line 2: a link has no address")
    expect_refusal("in gone -o out -r lost", 2, "gone: no such file or folder")
    for wrong in ["", "in --depth 0", "in --min-links 0", "in --threshold 101"] {
      expect run_command("{wrong} -o out -r lost").exit_code == 2
    }

    expect_nothing_saved()
  })
}

test "there's no bookmark file unless the report was saved" with scenarios {
  with_export(small_export, () => {
    expect_refusal("in -o out -r gone/lost", 3, "can't save gone/lost: no such file or folder")
  })
}

test "whatever fails, each output is the old one or the new one" with scenarios {
  with_export(small_export, () => {
    write_file("out", "old bookmarks")
    write_file("lost", "old report")
    check_all_or_nothing("in -o out -r lost", ignored_files: [each("out", "lost")])
  })
}

test "a tag with a run of spaces can be ignored" with scenarios {
  with_export(`<A HREF=a: TAGS="to  read"></A>`, () => {
    summary = run_command("in -o out -r lost --min-links 1 --ignore 'to  read'").stderr
    expect summary.lines()[0] == "Unsorted (1)"
  })
}

test "any tag can be ignored as the export writes it" (first: Text, second: Text) with scenarios {
  tag = "{first}{each(" ", " \t", "\u{a0}")}{second}"
  if tag.find_in(ascii_set(",\0")) is not none { return }  // No tag can hold these.
  escaped = tag.replace("&", "&amp;").replace("\"", "&quot;")
  with_export("<A HREF=a: TAGS=\"{escaped}\"></A>", () => {
    option = shlex.join(["--ignore={tag}"])
    summary = run_command("in -o out -r lost --min-links 1 {option}").stderr

    // The readers drop a tag that's all spaces, so no link has it.
    is_blank = entries.one_line(tag) == ""
    warning = if is_blank { "tagfolders: warning: no link has the tag \"\"\n" } else { "" }
    expect summary.starts_with("{warning}Unsorted (1)\n")
  })
}

test "a file that holds a second export is refused" with scenarios {
  header = "<!DOCTYPE NETSCAPE-Bookmark-file-1>\n<DL><p>\n"
  first = "{header}<DT><A HREF=\"https://a.example/\" ADD_DATE=\"1600000001\" TAGS=\"a\">A</A>\n"
  second = "{header}<DT><A HREF=\"https://b.example/\" TAGS=\"b\">B</A>\n</DL><p>\n"
  posts =
    `[{"href":"https://p.example/","description":"P","time":"2020-01-01T00:00:00Z","tags":"t"}]`
  joined = each(
    "{first}</DL><p>\n{posts}\n",
    "{first}<DD>my note\n</DL><p>\n{second}",
    "{first}<DD>my no{second}",
  )
  with_export(joined, () => {
    expect_refusal(
      "in -o out -r lost",
      1,
      "in: it holds a second export, so please give the exports separately",
    )
  })
}

test "the case of a percent escape doesn't make another link" with scenarios {
  addresses = [
    "http://x.example/%c3%a9", "http://x.example/é", "http://x.example/%C3%A9",
    "http://x.example/a%2fb", "http://x.example/a%2Fb", "http://x.example/a%2FB",
    "http://x.example/a/b", "javascript:go(%c3%a9)", "javascript:go(%C3%A9)",
  ]
  dates = [3, 1, 2, 4, 5, 6, 7, 8, 9]
  links = List.filled_by(addresses.size, i => {
    "<DT><A HREF=\"{addresses[i]}\" ADD_DATE=\"{dates[i]}\" TAGS=\"t{i + 1}\">T{i + 1}</A>\n"
  })

  with_export("<DL><p>\n{links.join("")}</DL><p>\n", () => {
    expect run_command("in -o out -r lost").exit_code == 0
    expect saved_entries() == """
      <DT><A HREF="http://x.example/%c3%a9" ADD_DATE="1" TAGS="t1,t2,t3">T1</A>
      <DT><A HREF="http://x.example/a%2fb" ADD_DATE="4" TAGS="t4,t5">T4</A>
      <DT><A HREF="http://x.example/a%2FB" ADD_DATE="6" TAGS="t6">T6</A>
      <DT><A HREF="http://x.example/a/b" ADD_DATE="7" TAGS="t7">T7</A>
      <DT><A HREF="javascript:go(%c3%a9)" ADD_DATE="8" TAGS="t8">T8</A>
      <DT><A HREF="javascript:go(%C3%A9)" ADD_DATE="9" TAGS="t9">T9</A>
      """
  })
}
