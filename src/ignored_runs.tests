// These tests run the real main with --ignore, on a simulated machine.
import shlex
import server/scenarios { read_file, run_command }
import ./entries
import ./runs { with_export }
import ./samples { export_tagged, small_export }

test "an ignored tag is still reported" with scenarios {
  with_export(small_export, () => {
    expect run_command("in -o out -r lost --min-links 2 --ignore code --ignore soup").stderr
      .starts_with("rust (2)\nUnsorted (2)\n")
    expect (read_file("lost") else "").contains("code,rust,https://b.example/,B\n")
  })
}

test "a tag with a run of spaces can be ignored" with scenarios {
  with_export(`<A HREF=a: TAGS="to  read"></A>`, () => {
    summary = run_command("in -o out -r lost --min-links 1 --ignore 'to  read'").stderr
    expect summary.lines()[0] == "Unsorted (1)"
  })
}

test "any tag can be ignored as the export writes it" (first: Text, second: Text) with scenarios {
  tag = "{first}{each(" ", " \t", "\u{a0}")}{second}"
  if tag.find_in(ascii_set(",\0")) is not none { return }  // No tag can hold these.
  escaped = tag.replace("&", "&amp;").replace("\"", "&quot;")
  with_export("<A HREF=a: TAGS=\"{escaped}\"></A>", () => {
    option = shlex.join(["--ignore={tag}"])
    summary = run_command("in -o out -r lost --min-links 1 {option}").stderr

    // The readers drop a tag that's all spaces, so no link has it.
    is_blank = entries.one_line(tag) == ""
    warning = if is_blank { "tagfolders: warning: no link has the tag \"\"\n" } else { "" }
    expect summary.starts_with("{warning}Unsorted (1)\n")
  })
}

test "a tag can be ignored in any spelling, and is reported once" with scenarios {
  with_export(export_tagged(["js,ecmascript"]), "same: JavaScript, js, ecmascript, es", () => {
    expect run_command("in -o out -r lost --hints hints.txt --min-links 1 --ignore ES").exit_code
      == 0
    expect read_file("lost")
      == "tag,folder,address,title\nJavaScript,Unsorted,https://x.example/1,T1\n"
  })
}

test "an ignored tag is matched in any case, and takes no level of the tree" with scenarios {
  export = """
    <!DOCTYPE NETSCAPE-Bookmark-file-1>
    <DL><p>
    <DT><A HREF="https://x.example/1" ADD_DATE="1600000001" TAGS="code,python,toread">T1</A>
    <DT><A HREF="https://x.example/2" ADD_DATE="1600000002" TAGS="code,python,toread">T2</A>
    <DT><A HREF="https://x.example/3" ADD_DATE="1600000003" TAGS="code,python,toread">T3</A>
    <DT><A HREF="https://x.example/4" ADD_DATE="1600000004" TAGS="python,toread">T4</A>
    <DT><A HREF="https://x.example/5" ADD_DATE="1600000005" TAGS="code,toread">T5</A>
    <DT><A HREF="https://x.example/6" ADD_DATE="1600000006" TAGS="code,ToRead">T6</A>
    <DT><A HREF="https://x.example/7" ADD_DATE="1600000007" TAGS="toread">T7</A>
    </DL><p>

    """
  with_export(export, () => {
    options = "--threshold 75 --min-links 2 --depth 2 --ignore TOREAD"
    expect run_command("in {options} -o out -r lost").exit_code == 0
    expect read_file("lost") == """
      tag,folder,address,title
      python,Unsorted,https://x.example/4,T4
      toread,code > python,https://x.example/1,T1
      toread,code > python,https://x.example/2,T2
      toread,code > python,https://x.example/3,T3
      toread,Unsorted,https://x.example/4,T4
      toread,code,https://x.example/5,T5
      toread,code,https://x.example/6,T6
      toread,Unsorted,https://x.example/7,T7

      """
  })
}

test "a tag is ignored however it's capitalized or typed, but not without its accent"
    with scenarios {
  export = export_tagged(["café", "CAFÉ", "cafe\u{301}", "cafe"])
  tag = each("café", "Café", "CAFE\u{301}")
  with_export(export, () => {
    expect run_command("in -o out -r lost --min-links 1 --ignore {tag}").stderr
      .starts_with("cafe (1)\nUnsorted (3)\n")
  })
}
