// These tests run the real main on a simulated machine.
import server/scenarios { CommandResult, read_file, run_command, write_file }
import ./runs { with_export }
import ./samples { small_export }

test "an export becomes a bookmark file, a report and a summary" with scenarios {
  with_export(small_export, () => {
    expect run_command("in -o out -r lost --min-links 2") == CommandResult {
      stderr: """
        code (3)
          rust (2)
        Unsorted (1)
        Filed 4 links, after merging 1 repeat.
        The report lists 2 lost tags, on 2 links.

        """,
    }

    expect read_file("out") == """
      <!DOCTYPE NETSCAPE-Bookmark-file-1>
      <META HTTP-EQUIV="Content-Type" CONTENT="text/html; charset=UTF-8">
      <TITLE>Bookmarks</TITLE>
      <H1>Bookmarks</H1>
      <DL><p>
          <DT><H3>code</H3>
          <DL><p>
              <DT><H3>rust</H3>
              <DL><p>
                  <DT><A HREF="https://a.example" ADD_DATE="100" TAGS="code,rust">A</A>
                  <DT><A HREF="https://b.example/" ADD_DATE="200" TAGS="code,rust,later">B</A>
              </DL><p>
              <DT><A HREF="https://c.example/" TAGS="code">C</A>
          </DL><p>
          <DT><H3>Unsorted</H3>
          <DL><p>
              <DT><A HREF="https://d.example/" ADD_DATE="400" TAGS="soup">D</A>
          </DL><p>
      </DL><p>

      """
    expect read_file("lost") == """
      tag,folder,address,title
      later,code > rust,https://b.example/,B
      soup,Unsorted,https://d.example/,D

      """
  })
}

test "the options shape the tree" with scenarios {
  with_export(small_export, () => {
    expect run_command("in -o out -r lost").stderr.starts_with("code (3)\nUnsorted (1)\n")
    expect run_command("in -o out -r lost --min-links 1 --depth 1").stderr
      .starts_with("code (3)\nsoup (1)\nFiled")

    write_file("more", "<A HREF=e: TAGS=rust></A><A HREF=f: TAGS=code></A>")
    expect run_command("in more -o out -r lost --min-links 2").stderr
      .starts_with("code (2)\nrust (3)\n")
    expect run_command("in more -o out -r lost --min-links 2 --threshold 66").stderr
      .starts_with("code (4)\n  rust (2)\n")
  })
}
