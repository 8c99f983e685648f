// These tests run the real main on a simulated machine.
import server/scenarios { CommandResult, read_file, run_command, write_file }
import ./runs { saved_tree, with_export }
import ./samples { small_export }

test "an export becomes a bookmark file, a report and a summary" with scenarios {
  with_export(small_export, () => {
    expect run_command("in -o out -r lost --min-links 2") == CommandResult {
      stderr: """
        code (3)
          rust (2)
        Unsorted (1)
        Filed 4 links, after merging 1 repeat.
        The report lists 2 lost tags, on 2 links.

        """,
    }

    expect read_file("out") == """
      <!DOCTYPE NETSCAPE-Bookmark-file-1>
      <META HTTP-EQUIV="Content-Type" CONTENT="text/html; charset=UTF-8">
      <TITLE>Bookmarks</TITLE>
      <H1>Bookmarks</H1>
      <DL><p>
          <DT><H3>code</H3>
          <DL><p>
              <DT><H3>rust</H3>
              <DL><p>
                  <DT><A HREF="https://a.example" ADD_DATE="100" TAGS="code,rust">A</A>
                  <DT><A HREF="https://b.example/" ADD_DATE="200" TAGS="code,rust,later">B</A>
              </DL><p>
              <DT><A HREF="https://c.example/" TAGS="code">C</A>
          </DL><p>
          <DT><H3>Unsorted</H3>
          <DL><p>
              <DT><A HREF="https://d.example/" ADD_DATE="400" TAGS="soup">D</A>
          </DL><p>
      </DL><p>

      """
    expect read_file("lost") == """
      tag,folder,address,title
      later,code > rust,https://b.example/,B
      soup,Unsorted,https://d.example/,D

      """
  })
}

test "the options shape the tree" with scenarios {
  with_export(small_export, () => {
    expect run_command("in -o out -r lost").stderr.starts_with("code (3)\nUnsorted (1)\n")
    expect run_command("in -o out -r lost --min-links 1 --depth 1").stderr
      .starts_with("code (3)\nsoup (1)\nFiled")

    write_file("more", "<A HREF=e: TAGS=rust></A><A HREF=f: TAGS=code></A>")
    expect run_command("in more -o out -r lost --min-links 2").stderr
      .starts_with("code (2)\nrust (3)\n")
    expect run_command("in more -o out -r lost --min-links 2 --threshold 66").stderr
      .starts_with("code (4)\n  rust (2)\n")
  })
}

test "an HTML export and a Pinboard one are merged" with scenarios {
  export = """
    <!DOCTYPE NETSCAPE-Bookmark-file-1>
    <DL><p>
    <DT><A HREF="HTTPS://X.example:443" ADD_DATE="1600000005" TAGS="Web"></A>
    <DD>first
    <DT><A HREF="https://x.example/b" ADD_DATE="1600000002000" TAGS="web">B</A>
    </DL><p>

    """
  posts = """
    [\{"href": "https://x.example/", "description": "Home", "extended": "second",
      "time": "2020-09-13T12:26:41Z", "tags": "web css"},
     \{"href": "http://x.example/b", "description": "Plain B", "extended": "",
      "time": "2020-09-13T12:26:43Z", "tags": "web"}]

    """
  with_export(export, () => {
    write_file("posts", posts)
    expect run_command("in posts -o out -r lost").exit_code == 0
    expect saved_tree() == """
      <DL><p>
          <DT><H3>web</H3>
          <DL><p>
              <DT><A HREF="HTTPS://X.example:443" ADD_DATE="1600000001" TAGS="web,css">Home</A>
              <DD>first
      second
              <DT><A HREF="https://x.example/b" ADD_DATE="1600000002" TAGS="web">B</A>
              <DT><A HREF="http://x.example/b" ADD_DATE="1600000003" TAGS="web">Plain B</A>
          </DL><p>
      </DL><p>

      """
  })
}

test "folders are in order of name, links in order of date, and Unsorted gives way to a tag"
    with scenarios {
  export = """
    <!DOCTYPE NETSCAPE-Bookmark-file-1>
    <DL><p>
    <DT><A HREF="https://x.example/0" ADD_DATE="0">T0</A>
    <DT><A HREF="https://x.example/1" ADD_DATE="1600000001" TAGS="unsorted">T1</A>
    <DT><A HREF="https://x.example/2" ADD_DATE="1600000002" TAGS="unsorted">T2</A>
    <DT><A HREF="https://x.example/3" ADD_DATE="1600000003" TAGS="unsorted">T3</A>
    <DT><A HREF="https://x.example/7" ADD_DATE="1600000007" TAGS="code,go">T7</A>
    <DT><A HREF="https://x.example/6" ADD_DATE="1600000006" TAGS="code,rust">T6</A>
    <DT><A HREF="https://x.example/5" ADD_DATE="1600000005" TAGS="code,go">T5</A>
    <DT><A HREF="https://x.example/4" ADD_DATE="1600000004" TAGS="code,rust">T4</A>
    <DT><A HREF="https://x.example/8" ADD_DATE="1600000008" TAGS="soup">T8</A>
    </DL><p>

    """
  with_export(export, () => {
    expect run_command("in -o out -r lost").exit_code == 0
    expect saved_tree() == """
      <DL><p>
          <DT><H3>code</H3>
          <DL><p>
              <DT><A HREF="https://x.example/4" ADD_DATE="1600000004" TAGS="code,rust">T4</A>
              <DT><A HREF="https://x.example/5" ADD_DATE="1600000005" TAGS="code,go">T5</A>
              <DT><A HREF="https://x.example/6" ADD_DATE="1600000006" TAGS="code,rust">T6</A>
              <DT><A HREF="https://x.example/7" ADD_DATE="1600000007" TAGS="code,go">T7</A>
          </DL><p>
          <DT><H3>unsorted</H3>
          <DL><p>
              <DT><A HREF="https://x.example/1" ADD_DATE="1600000001" TAGS="unsorted">T1</A>
              <DT><A HREF="https://x.example/2" ADD_DATE="1600000002" TAGS="unsorted">T2</A>
              <DT><A HREF="https://x.example/3" ADD_DATE="1600000003" TAGS="unsorted">T3</A>
          </DL><p>
          <DT><H3>Unsorted 2</H3>
          <DL><p>
              <DT><A HREF="https://x.example/8" ADD_DATE="1600000008" TAGS="soup">T8</A>
              <DT><A HREF="https://x.example/0">T0</A>
          </DL><p>
      </DL><p>

      """
  })
}

test "the report guards against a formula, and keeps an address exact" with scenarios {
  export = """
    <!DOCTYPE NETSCAPE-Bookmark-file-1>
    <DL><p>
    <DT><A HREF="https://x.example/1" ADD_DATE="1600000001" TAGS="sheets">=SUM(&quot;1&quot;,2)</A>
    <DT><A HREF="https://maps.example/@40.7,-74.0,15z" ADD_DATE="1600000002" TAGS="Maps">Salt, pepper</A>
    </DL><p>

    """
  with_export(export, () => {
    expect run_command("in -o out -r lost").exit_code == 0
    expect read_file("lost") == """
      tag,folder,address,title
      Maps,Unsorted,"https://maps.example/@40.7,-74.0,15z","Salt, pepper"
      sheets,Unsorted,https://x.example/1,"'=SUM(""1"",2)"

      """
  })
}

test "Pocket's export is converted" with scenarios {
  export = """
    <!DOCTYPE html>
    <html>
    <head><title>Pocket Export</title></head>
    <body>
    <h1>Unread</h1>
    <ul>
    <li><a href="https://x.example/3" time_added="1600000003" tags="news">T3</a></li>
    <li><a href="https://x.example/2" time_added="1600000002" tags="news,long">T2</a></li>
    </ul>
    <h1>Read Archive</h1>
    <ul>
    <li><a href="https://x.example/1" time_added="1600000001" tags="news">T1</a></li>
    </ul>
    </body>
    </html>

    """
  with_export(export, () => {
    expect run_command("in -o out -r lost").exit_code == 0
    expect saved_tree() == """
      <DL><p>
          <DT><H3>news</H3>
          <DL><p>
              <DT><A HREF="https://x.example/1" ADD_DATE="1600000001" TAGS="news">T1</A>
              <DT><A HREF="https://x.example/2" ADD_DATE="1600000002" TAGS="news,long">T2</A>
              <DT><A HREF="https://x.example/3" ADD_DATE="1600000003" TAGS="news">T3</A>
          </DL><p>
      </DL><p>

      """
  })
}

test "unescaped markup in titles and notes is saved as text" with scenarios {
  export = """
    <!DOCTYPE NETSCAPE-Bookmark-file-1>
    <DL><p>
    <DT><A HREF="https://x.example/1?a&reg_id=5"ADD_DATE="1600000001"TAGS="a">A <b>bold</b> Vec<T> and the ">" sign</A>
    <DD>See <a href="https://z.example/">z</a><br>Terms: <dl><dt>x</dl> and <!DOCTYPE html> too
    <DT><A HREF="https://x.example/2" ADD_DATE="1600000002" TAGS="b">Why <!-- hides</A>
    <DT><A HREF="https://x.example/3" ADD_DATE="1600000003" TAGS="c">T3</A>
    <DD>Close it with </dl> at the end
    </DL><p>
    <!-- exported today -->

    """
  with_export(export, () => {
    expect run_command("in -o out -r lost").exit_code == 0
    expect saved_tree() == """
      <DL><p>
          <DT><H3>Unsorted</H3>
          <DL><p>
              <DT><A HREF="https://x.example/1?a&amp;reg_id=5" ADD_DATE="1600000001" TAGS="a">A bold Vec&lt;T&gt; and the &quot;&gt;&quot; sign</A>
              <DD>See &lt;a href=&quot;https://z.example/&quot;&gt;z&lt;/a&gt;
      Terms: &lt;dl&gt;&lt;dt&gt;x&lt;/dl&gt; and &lt;!DOCTYPE html&gt; too
              <DT><A HREF="https://x.example/2" ADD_DATE="1600000002" TAGS="b">Why &lt;!-- hides</A>
              <DT><A HREF="https://x.example/3" ADD_DATE="1600000003" TAGS="c">T3</A>
              <DD>Close it with &lt;/dl&gt; at the end
          </DL><p>
      </DL><p>

      """
  })
}
