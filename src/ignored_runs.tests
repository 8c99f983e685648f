// These tests run the real main with --ignore, on a simulated machine.
import shlex
import server/scenarios { read_file, run_command }
import ./entries
import ./runs { with_export }
import ./samples { export_tagged, small_export }

test "an ignored tag is still reported" with scenarios {
  with_export(small_export, () => {
    expect run_command("in -o out -r lost --min-links 2 --ignore code --ignore soup").stderr
      .starts_with("rust (2)\nUnsorted (2)\n")
    expect (read_file("lost") else "").contains("code,rust,https://b.example/,B\n")
  })
}

test "a tag with a run of spaces can be ignored" with scenarios {
  with_export(`<A HREF=a: TAGS="to  read"></A>`, () => {
    summary = run_command("in -o out -r lost --min-links 1 --ignore 'to  read'").stderr
    expect summary.lines()[0] == "Unsorted (1)"
  })
}

test "any tag can be ignored as the export writes it" (first: Text, second: Text) with scenarios {
  tag = "{first}{each(" ", " \t", "\u{a0}")}{second}"
  if tag.find_in(ascii_set(",\0")) is not none { return }  // No tag can hold these.
  escaped = tag.replace("&", "&amp;").replace("\"", "&quot;")
  with_export("<A HREF=a: TAGS=\"{escaped}\"></A>", () => {
    option = shlex.join(["--ignore={tag}"])
    summary = run_command("in -o out -r lost --min-links 1 {option}").stderr

    // The readers drop a tag that's all spaces, so no link has it.
    is_blank = entries.one_line(tag) == ""
    warning = if is_blank { "tagfolders: warning: no link has the tag \"\"\n" } else { "" }
    expect summary.starts_with("{warning}Unsorted (1)\n")
  })
}

test "a tag can be ignored in any spelling, and is reported once" with scenarios {
  with_export(export_tagged(["js,ecmascript"]), "same: JavaScript, js, ecmascript, es", () => {
    expect run_command("in -o out -r lost --hints hints.txt --min-links 1 --ignore ES").exit_code
      == 0
    expect read_file("lost")
      == "tag,folder,address,title\nJavaScript,Unsorted,https://x.example/1,T1\n"
  })
}
