// These tests run the real main with a hints file, on a simulated machine.
import server/scenarios { CommandResult, read_file, run_command, write_file }
import ./main as program

const command = "in.html -o out.html -r lost.csv --hints hints.txt"

fn entry(number: Int, tags: Str, date: Int? = none) -> Text {
  saved = date else (1_600_000_000 + number)
  "<DT><A HREF=\"https://x.example/{number}\" ADD_DATE=\"{saved}\" TAGS=\"{tags}\">T{number}</A>"
}

// The export has a link for each of `tags`, and they're numbered from 1.
fn with_files(tags: [Str], hints: Str, scene: fn()) {
  entries = List.filled_by(tags.size, i => entry(i + 1, tags[i])).join("\n")
  export = "<!DOCTYPE NETSCAPE-Bookmark-file-1>\n<DL><p>\n{entries}\n</DL><p>\n"
  scenarios.run(
    program.main,
    autostart: false,
    files: [("in.html", export), ("hints.txt", hints)],
    scene,
  )
}

// The bookmark file, after its heading.
fn saved_tree() -> Text? { (try read_file("out.html")).cut_text("</H1>\n").1 }

fn expect_refusal(arguments: Str, message: Str) {
  expect run_command(arguments) == CommandResult { exit_code: 2, stderr: "tagfolders: {message}\n" }
  expect read_file("out.html") is none and read_file("lost.csv") is none
}

test "the spellings in a same hint are counted, filed and shown as one tag" with scenarios {
  tags = ["code,js", "code,JS,javascript", "ecmascript,code", "code"]
  with_files(tags, "# My corrections\r\n\r\n same : JavaScript ,js, ecmascript\r\n", () => {
    write_file("more.html", entry(3, "js", 1_500_000_000))
    expect run_command("{command} more.html").exit_code == 0
    expect saved_tree() == """
      <DL><p>
          <DT><H3>code</H3>
          <DL><p>
              <DT><H3>JavaScript</H3>
              <DL><p>
                  {entry(3, "JavaScript,code", 1_500_000_000)}
                  {entry(1, "code,JavaScript")}
                  {entry(2, "code,JavaScript")}
              </DL><p>
              {entry(4, "code")}
          </DL><p>
      </DL><p>

      """
  })
}

test "a tag can be ignored in any spelling, and is reported once" with scenarios {
  with_files(["js,ecmascript"], "same: JavaScript, js, ecmascript, es", () => {
    expect run_command("{command} --min-links 1 --ignore ES").exit_code == 0
    expect read_file("lost.csv")
      == "tag,folder,address,title\nJavaScript,Unsorted,https://x.example/1,T1\n"
  })
}

test "an empty hints file changes nothing" with scenarios {
  with_files(["a,b", "A", "a", "c"], each("", "\u{feff}# None yet\n"), () => {
    expect run_command(command) == run_command("in.html -o plain.html -r plain.csv")
    expect read_file("out.html") is some(saved) and read_file("plain.html") == saved
    expect read_file("lost.csv") == read_file("plain.csv")
  })
}

test "a wrong hint is refused by its file and line" with scenarios {
  (hints, message) = each(
    (
      "# My corrections\ntop: web\ninside: web, js\n",
      `line 3: "inside" isn't same, nest, top or weak`,
    ),
    ("same: a, b\nsame: c, b\n", `line 2: "b" is in two same lines`),
    (
      "nest: web, js\nnest: javascript, react, web\nsame: javascript, js\n",
      `line 2: putting "web" inside "react" makes a circle`,
    ),
    ("nest: unused, Unused", `line 1: putting "Unused" inside "Unused" makes a circle`),
  )
  with_files(["web,js"], hints, () => expect_refusal(command, "hints.txt: {message}"))
}

test "a hints file that can't be read is refused" with scenarios {
  with_files(["web,js"], "", () => {
    latin1: List<u8> = ['#', 0xe9]
    write_file("hints.txt", latin1)
    expect_refusal(command, "hints.txt: it isn't UTF-8 text")
    expect_refusal("in.html -o out.html -r lost.csv --hints gone", "gone: no such file or folder")
  })
}

test "an output never replaces the hints" with scenarios {
  with_files(["web,js"], "top: web\n", () => {
    expect_refusal(
      "in.html -o ./hints.txt -r lost.csv --hints hints.txt",
      "--out would overwrite the hints file",
    )
    expect_refusal(
      "in.html -o out.html -r hints.txt --hints hints.txt",
      "--report would overwrite the hints file",
    )
    expect read_file("hints.txt") == "top: web\n"
  })
}

test "each tag that no link has in any spelling gets one warning" with scenarios {
  hints = "same: JavaScript, js, es\nsame: Go, golang\nweak: vidoe, Vidoe\nnest: web, golang"
  with_files(["Web,js"], hints, () => {
    run = run_command("{command} --ignore vidoe --ignore a,b --ignore es")
    expect run == CommandResult {
      stderr: """
        tagfolders: warning: no link has the tag "Go"
        tagfolders: warning: no link has the tag "Vidoe"
        tagfolders: warning: no link has the tag "a,b"
        Unsorted (1)
        Filed 1 link, after merging 0 repeats.
        The report lists 2 lost tags, on 1 link.

        """,
    }
  })
}

test "nest and top hints override the counts" with scenarios {
  tags = ["travel,japan", "japan", "japan,tokyo,travel", "travel,food", "travel"]
  with_files(tags, "nest: Travel, japan\ntop: food\n", () => {
    expect run_command("{command} --min-links 1").exit_code == 0
    expect saved_tree() == """
      <DL><p>
          <DT><H3>food</H3>
          <DL><p>
              {entry(4, "travel,food")}
          </DL><p>
          <DT><H3>japan</H3>
          <DL><p>
              {entry(2, "japan")}
          </DL><p>
          <DT><H3>travel</H3>
          <DL><p>
              <DT><H3>japan</H3>
              <DL><p>
                  <DT><H3>tokyo</H3>
                  <DL><p>
                      {entry(3, "japan,tokyo,travel")}
                  </DL><p>
                  {entry(1, "travel,japan")}
              </DL><p>
              {entry(5, "travel")}
          </DL><p>
      </DL><p>

      """
  })
}

test "a rare tag can hold a common one, within the depth" with scenarios {
  tags = ["kitchen,recipes,baking,toread", "recipes,baking,toread", "recipes,toread"]
  with_files(tags, "nest: kitchen, recipes\n", () => {
    expect run_command("{command} --min-links 1 --depth 2 --ignore toread").exit_code == 0
    expect read_file("lost.csv") == """
      tag,folder,address,title
      baking,kitchen > recipes,https://x.example/1,T1
      toread,kitchen > recipes,https://x.example/1,T1
      toread,recipes > baking,https://x.example/2,T2
      toread,recipes,https://x.example/3,T3

      """
  })
}

test "an ignored tag is left out of the middle of a nest" with scenarios {
  hints = "nest: work, dev, python\nweak: vidoe\nsame: programming, dev\n"
  with_files(["work,programming,python", "python,dev"], hints, () => {
    run = run_command("{command} --min-links 1 --ignore dev")
    expect run.exit_code == 0 and run.stderr.count("vidoe") == 1
    expect read_file("lost.csv") == """
      tag,folder,address,title
      programming,work > python,https://x.example/1,T1
      programming,python,https://x.example/2,T2

      """
  })
}

test "a weak tag's folder is a last resort, and is dropped if it's tiny" with scenarios {
  tags = [
    "music,funny", "music,funny", "music,video", "music", "music", "funny,cats", "funny", "video",
  ]
  with_files(tags, "weak: funny, video\n", () => {
    expect run_command("{command} --min-links 2").exit_code == 0
    expect read_file("lost.csv") == """
      tag,folder,address,title
      cats,funny,https://x.example/6,T6
      funny,music,https://x.example/1,T1
      funny,music,https://x.example/2,T2
      video,music,https://x.example/3,T3
      video,Unsorted,https://x.example/8,T8

      """
  })
}

test "a second hints file is refused, and doesn't leave the first to be overwritten"
    with scenarios {
  with_files(["web,js"], "top: js\n", () => {
    write_file("more.txt", "weak: web\n")
    for out in ["out.html", "hints.txt"] {
      run = run_command("in.html -o {out} -r lost.csv --hints hints.txt --hints more.txt")
      expect run.exit_code == 2 and run.stderr.contains("--hints")
    }

    expect read_file("hints.txt") == "top: js\n"
    expect read_file("out.html") is none and read_file("lost.csv") is none
  })
}

test "--hints can't be repeated, however it's written and wherever it is" with scenarios {
  first = each("--hints hints.txt", "--hints=hints.txt")
  second = each("--hints hints.txt", "--hints=./hints.txt", "--hints gone --hints=gone")
  with_files(["web,js"], "top: js\n", () => {
    for line in ["{first} in.html {second}", "in.html {second} {first}"] {
      run = run_command("{line} -o out.html -r lost.csv")
      expect run.exit_code == 2 and run.stderr.contains("--hints")
    }

    expect read_file("out.html") is none and read_file("lost.csv") is none
  })
}

test "another option can be repeated, and its last value counts" with scenarios {
  with_files(["web,js"], "top: js\n", () => {
    run = run_command("--min-links 9 -o first.html {command} --min-links 1 --ignore=--hints")
    expect run.exit_code == 0 and run.stderr.contains("js (1)\n")
    expect read_file("first.html") is none
  })
}

test "the help doesn't say that --hints can be repeated" with scenarios {
  with_files([], "", () => {
    help = run_command("--help").stdout
    expect help.contains("weak lines in this file\n") and help.contains("(can be repeated)")
  })
}
