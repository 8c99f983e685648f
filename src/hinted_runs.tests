// These tests run the real main with a hints file, on a simulated machine.
import server/scenarios { CommandResult, read_file, run_command, write_file }
import ./runs { expect_refusal, saved_tree, with_export }
import ./samples { entry, export_tagged }

const command = "in -o out -r lost --hints hints.txt"

test "the spellings in a same hint are counted, filed and shown as one tag" with scenarios {
  tags = ["code,js", "code,JS,javascript", "ecmascript,code", "code"]
  hints = "# My corrections\r\n\r\n same : JavaScript ,js, ecmascript\r\n"
  with_export(export_tagged(tags), hints, () => {
    write_file("more.html", entry(3, "js", 1_500_000_000))
    expect run_command("{command} more.html").exit_code == 0
    expect saved_tree() == """
      <DL><p>
          <DT><H3>code</H3>
          <DL><p>
              <DT><H3>JavaScript</H3>
              <DL><p>
                  {entry(3, "JavaScript,code", 1_500_000_000)}
                  {entry(1, "code,JavaScript")}
                  {entry(2, "code,JavaScript")}
              </DL><p>
              {entry(4, "code")}
          </DL><p>
      </DL><p>

      """
  })
}

test "an empty hints file changes nothing" with scenarios {
  with_export(export_tagged(["a,b", "A", "a", "c"]), each("", "\u{feff}# None yet\n"), () => {
    expect run_command(command) == run_command("in -o plain.html -r plain.csv")
    expect read_file("out") is some(saved) and read_file("plain.html") == saved
    expect read_file("lost") == read_file("plain.csv")
  })
}

test "a wrong hint is refused by its file and line" with scenarios {
  (hints, message) = each(
    (
      "# My corrections\ntop: web\ninside: web, js\n",
      `line 3: "inside" isn't same, nest, top or weak`,
    ),
    ("same: a, b\nsame: c, b\n", `line 2: "b" is in two same lines`),
    (
      "nest: web, js\nnest: javascript, react, web\nsame: javascript, js\n",
      `line 2: putting "web" inside "react" makes a circle`,
    ),
    ("nest: unused, Unused", `line 1: putting "Unused" inside "Unused" makes a circle`),
  )
  with_export(
    export_tagged(["web,js"]),
    hints,
    () => expect_refusal(command, 2, "hints.txt: {message}"),
  )
}

test "each tag that no link has in any spelling gets one warning" with scenarios {
  hints = "same: JavaScript, js, es\nsame: Go, golang\nweak: vidoe, Vidoe\nnest: web, golang"
  with_export(export_tagged(["Web,js"]), hints, () => {
    run = run_command("{command} --ignore vidoe --ignore a,b --ignore es")
    expect run == CommandResult {
      stderr: """
        tagfolders: warning: no link has the tag "Go"
        tagfolders: warning: no link has the tag "Vidoe"
        tagfolders: warning: no link has the tag "a,b"
        Unsorted (1)
        Filed 1 link, after merging 0 repeats.
        The report lists 2 lost tags, on 1 link.

        """,
    }
  })
}

test "nest and top hints override the counts" with scenarios {
  tags = ["travel,japan", "japan", "japan,tokyo,travel", "travel,food", "travel"]
  with_export(export_tagged(tags), "nest: Travel, japan\ntop: food\n", () => {
    expect run_command("{command} --min-links 1").exit_code == 0
    expect saved_tree() == """
      <DL><p>
          <DT><H3>food</H3>
          <DL><p>
              {entry(4, "travel,food")}
          </DL><p>
          <DT><H3>japan</H3>
          <DL><p>
              {entry(2, "japan")}
          </DL><p>
          <DT><H3>travel</H3>
          <DL><p>
              <DT><H3>japan</H3>
              <DL><p>
                  <DT><H3>tokyo</H3>
                  <DL><p>
                      {entry(3, "japan,tokyo,travel")}
                  </DL><p>
                  {entry(1, "travel,japan")}
              </DL><p>
              {entry(5, "travel")}
          </DL><p>
      </DL><p>

      """
  })
}

test "a rare tag can hold a common one, within the depth" with scenarios {
  tags = ["kitchen,recipes,baking,toread", "recipes,baking,toread", "recipes,toread"]
  with_export(export_tagged(tags), "nest: kitchen, recipes\n", () => {
    expect run_command("{command} --min-links 1 --depth 2 --ignore toread").exit_code == 0
    expect read_file("lost") == """
      tag,folder,address,title
      baking,kitchen > recipes,https://x.example/1,T1
      toread,kitchen > recipes,https://x.example/1,T1
      toread,recipes > baking,https://x.example/2,T2
      toread,recipes,https://x.example/3,T3

      """
  })
}

test "an ignored tag is left out of the middle of a nest" with scenarios {
  hints = "nest: work, dev, python\nweak: vidoe\nsame: programming, dev\n"
  with_export(export_tagged(["work,programming,python", "python,dev"]), hints, () => {
    run = run_command("{command} --min-links 1 --ignore dev")
    expect run.exit_code == 0 and run.stderr.count("vidoe") == 1
    expect read_file("lost") == """
      tag,folder,address,title
      programming,work > python,https://x.example/1,T1
      programming,python,https://x.example/2,T2

      """
  })
}

test "a weak tag's folder is a last resort, and is dropped if it's tiny" with scenarios {
  tags = [
    "music,funny", "music,funny", "music,video", "music", "music", "funny,cats", "funny", "video",
  ]
  with_export(export_tagged(tags), "weak: funny, video\n", () => {
    expect run_command("{command} --min-links 2").exit_code == 0
    expect read_file("lost") == """
      tag,folder,address,title
      cats,funny,https://x.example/6,T6
      funny,music,https://x.example/1,T1
      funny,music,https://x.example/2,T2
      video,music,https://x.example/3,T3
      video,Unsorted,https://x.example/8,T8

      """
  })
}
